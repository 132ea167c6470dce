// Who could cover a booked turn. A screen draws this, and not the turn's own row or cell, so that
// it's still there to say so when the turn has gone.
import icons { Icon }
import locale
import widgets/dialog
import ../../src/cover
import ../../src/turns { Booking }
import ./choice_list { ChoiceList }
import ./turn_labels { hours_text }

pub view CoverDialog(booking: Booking, on.close) {
  live shown = Server.cover.of_turn(booking.date, booking.slot, booking.operator_id)

  <dialog.Dialog class="cover-dialog" aria-label="Cover" on.close={on.close()}>
    <div class="stack">
      <div class="row top">
        <hgroup>
          <h2>"Who could cover?"</h2>
          if @shown is some(shown) {
            <p>
              <b>"{shown.station}, round {booking.slot.round + 1}"</b><br/>
              "{locale.date(booking.date, :month_and_day)}, {hours_text(shown.hours)}"
            </p>
          }
        </hgroup>
        <button class="ghost icon end" aria-label="Close" on.click={on.close()}>
          <Icon name={icons.x}/>
        </button>
      </div>
      if @shown.failure is some(refusal) {
        <p class="alert" role="status">{refusal.message}</p>
      } else if @shown is some(shown) {
        <ChoiceList choices={shown.choices}/>
        <small class="muted">"This is only a guide to whom to ask. It reserves nothing."</small>
      } else {
        <p class="skeleton">"Loading"</p>
      }
    </div>
  </dialog.Dialog>
}
