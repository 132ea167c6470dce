// What a supervisor can do with one turn: give it to someone, mark it, or take it back.
import avatar { Avatar }
import calls { Seen }
import icons { Icon }
import locale
import time { Date }
import widgets/dialog
import ../../src/board { Board, Holder }
import ../../src/day { Slot }
import ../../src/marks
import ../../src/suggestions
import ../../src/turns { Booking }
import ./choice_list { ChoiceList }
import ./consent_dialog { save_with_consent }
import ./strain_gauges { RatingChips }
import ./turn_labels { flag_text, hours_text }

pub view TurnDialog(shown: Board, slot: Slot, on.cover: Booking, on.close) {
  row = shown.rows.first_where(it => it.id == slot.station_id) else return
  heading = shown.rounds.get(slot.round) else return

  <dialog.Dialog class="turn-dialog" aria-label="Turn" on.close={on.close()}>
    <div class="stack">
      <div class="row top">
        <hgroup>
          <h2>"{row.name}, round {slot.round + 1}"</h2>
          <p>
            "{locale.date(shown.date, :month_and_day)}, {hours_text(heading.hours)} "
            <RatingChips ratings={row.turn_ratings[slot.round]}/>
          </p>
        </hgroup>
        <button class="ghost icon end" aria-label="Close" on.click={on.close()}>
          <Icon name={icons.x}/>
        </button>
      </div>
      match row.cells[slot.round] {
        :held(holder) => <HolderRow
          holder={holder}
          has_started={heading.phase is not :upcoming}
          on.cover={on.cover(holder.booking)}
          on.mark={on.close()}
        />
        :assignable(suggestion) => <BookingList
          date={shown.date}
          slot={slot}
          suggested_id={suggestion?.assignment.operator_id}
          on.book={on.close()}
        />
        else => <p>"This turn can't be booked now."</p>
      }
    </div>
  </dialog.Dialog>
}

view HolderRow(holder: Holder, has_started: Bool, on.cover, on.mark) {
  <div class="row">
    <span class="person"><Avatar name={holder.name}/>{holder.name}</span>
    if holder.ruled_out is some(reason) { <span class="badge danger">{flag_text(reason)}</span> }
    <div class="row end">
      if holder.may_release and not has_started {
        <button on.click={on.cover()}>"Who could cover?"</button>
      }
      <MarkButtons holder={holder} has_started={has_started} on.mark={on.mark()}/>
    </div>
  </div>
}

pub view MarkButtons(holder: Holder, has_started: Bool, on.mark) {
  live decision = calls.deciding_on(holder.booking)

  <div class="row end marks">
    if holder.booking.is_worked {
      <button
        on.click={
          _ = await save_with_consent(consent => await Server.marks.unmark(consent, @decision.seen))
        }
      >
        "Take back the mark"
      </button>
    } else if has_started {
      <button
        aria-label="{holder.name} didn't work it"
        on.click={
          if await confirms_not_worked(holder.name) { await Server.turns.release(@decision.seen) }
        }
      >
        <Icon name={icons.x}/>"Not worked"
      </button>
      <button
        aria-label="{holder.name} worked it"
        disabled={holder.ruled_out is not none}
        on.click={
          await Server.marks.mark_one(@decision.seen)
          await on.mark()
        }
      >
        <Icon name={icons.check}/>"Worked"
      </button>
    } else {
      <button on.click={await Server.turns.release(@decision.seen)}>"Take off this turn"</button>
    }
  </div>
}

fn confirms_not_worked(name: Str) -> Bool {
  await dialog.confirm(
    "Take {name} off this turn?",
    detail: "It won't count toward their strain, or renew their qualification.",
    accept: "Take off",
  )
}

view BookingList(date: Date, slot: Slot, suggested_id: Text?, on.book) {
  live choices = Server.suggestions.for_turn(date, slot)

  if @choices is some(choices) {
    <ChoiceList choices={choices} suggested_id={suggested_id}>
      view button(workload) {
        <button
          class="end"
          class.primary={workload.id == suggested_id}
          aria-label="Book {workload.name}"
          on.click={
            await Server.turns.assign(date, slot, workload.id)
            await on.book()
          }
        >
          "Book"
        </button>
      }
    </ChoiceList>
  } else {
    <p class="skeleton">"Loading"</p>
  }
}
