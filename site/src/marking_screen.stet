// The turns that have started and wait for a supervisor's mark, a round at a time.
import avatar { Avatar }
import calls
import icons { Icon }
import locale
import ../../src/marks { UnmarkedRound }
import ../../src/turns
import ./layout { Shell }
import ./turn_dialog { MarkButtons }
import ./turn_labels { flag_text, hours_text }

view MarkingScreen() at "/marking" in Shell {
  live rounds = await Server.marks.waiting()

  <title>"To mark"</title>
  <header>
    <hgroup>
      <h1>"To mark"</h1><p>"A turn renews a qualification only once you mark it as worked."</p>
    </hgroup>
  </header>
  if @rounds.is_empty() {
    <p class="empty">"Every turn that has started is marked."</p>
  }
  for round in @rounds key (round.date, round.index) { <RoundToMark round={round}/> }
}

view RoundToMark(round: UnmarkedRound) {
  // A row stays until its own mark or removal is saved, but it's no longer one of the rest.
  live being_saved = Server.marks.mark_one.pending.map(it => it.args.seen.value)
    + Server.turns.release.pending.map(it => it.args.seen.value)
  live markable = round.turns
    .filter(turn => turn.holder.ruled_out is none)
    .map(turn => turn.holder.booking)
    .filter(booking => not @being_saved.has(booking))
  live decision = calls.deciding_on(@markable)
  live title = "{locale.date(round.date, :month_and_day)}, round {round.index + 1}"

  <section>
    <header>
      <hgroup>
        <h2>{@title}</h2><p>"{locale.date(round.date, :weekday)}, {hours_text(round.hours)}"</p>
      </hgroup>
      <button
        aria-label="All worked on {@title}"
        disabled={@markable.is_empty()}
        on.click={await Server.marks.mark_worked(round.date, @decision.seen)}
      >
        <Icon name={icons.check_check}/>
        "All worked"
      </button>
    </header>
    <ul class="list">
      for turn in round.turns key turn.holder.booking.slot.station_id {
        <li>
          <Avatar name={turn.holder.name}/>
          <div class="who">{turn.holder.name}<small>{turn.station}</small></div>
          if turn.holder.ruled_out is some(reason) {
            <span class="badge danger">{flag_text(reason)}</span>
          } else if turn.holder.lapses_in is not none {
            <span class="badge warning">"Needs this to stay qualified"</span>
          }
          <MarkButtons holder={turn.holder} has_started on.mark={}/>
        </li>
      }
    </ul>
  </section>
}
