// Absences, as a day's board and a person's page show them, and as a supervisor changes them.
import calls
import locale
import time { Date }
import widgets/dialog
import widgets/toasts
import ../../share/consent { Consent }
import ../../src/absences
import ../../src/attendance { Absence, Span }
import ../../src/board { Away }
import ./consent_dialog { save_with_consent }
import ./layout { Field }
import ./person_link { PersonLink }

fn span_text(span: Span) -> Text {
  var text = locale.date(span.first_day)
  if span.first_round is some(number) { text += " from round {number}" }
  if span.last_day != span.first_day { text += " – {locale.date(span.last_day)}" }
  if span.last_round is some(number) { text += " through round {number}" }
  text
}

pub view AwayList(away: [Away], round_count: Size) {
  <section id="away">
    <h2>"Away"</h2>
    <ul class="list">
      for person in away {
        <li>
          <PersonLink id={person.id} name={person.name}/>
          <div class="when">
            {missed_text(person, round_count)}
            for i, span in person.spans key i { <small>{span_text(span)}</small> }
          </div>
        </li>
      }
    </ul>
  </section>
}

fn missed_text(person: Away, round_count: Size) -> Text {
  if person.rounds.size == round_count { return "All day" }
  numbers = locale.list(person.rounds.map(number => Text("{number}")))
  if person.rounds.size == 1 { "Round {numbers}" } else { "Rounds {numbers}" }
}

pub view OwnAbsences(operator_id: Text, own: [Absence], today: Date, may_change: Bool) {
  var is_adding = false

  <section id="absences">
    <header>
      <h2>"Absences"</h2>
      if may_change {
        <button on.click={@is_adding = true}>"Record an absence"</button>
      }
    </header>
    if own.is_empty() { <p class="empty">"None are recorded."</p> }
    <ul class="list">
      for absence in own {
        <AbsenceRow operator_id={operator_id} absence={absence} may_change={may_change}/>
      }
    </ul>
  </section>
  if @is_adding {
    <AbsenceDialog
      initial={Span { first_day: today, last_day: today }}
      on.save={tell(await Server.absences.record(operator_id, value.0, value.1))}
      on.close={@is_adding = false}
    />
  }
}

view AbsenceRow(operator_id: Text, absence: Absence, may_change: Bool) {
  live decision = calls.deciding_on(absence)
  live described = span_text(absence.span)
  var is_changing = false

  <li>
    <div class="span">{@described}</div>
    if may_change {
      <button class="small" aria-label="Change {@described}" on.click={@is_changing = true}>
        "Change"
      </button>
      <button
        class="ghost small"
        aria-label="Remove {@described}"
        on.click={
          if await dialog.confirm(
            "Remove this absence?",
            detail: "Turns that it reopened stay open.",
            accept: "Remove",
          ) {
            await Server.absences.remove(operator_id, @decision.seen)
          }
        }
      >
        "Remove"
      </button>
    }
    if @is_changing {
      <AbsenceDialog
        initial={absence.span}
        on.save={tell(await Server.absences.change(operator_id, value.0, @decision.seen, value.1))}
        on.close={@is_changing = false}
      />
    }
  </li>
}

fn tell(notice: Text?) {
  if notice is some(text) { toasts.show(text, kind: :warning, duration: 0s) }
}

view AbsenceDialog(initial: Span, on.save: (Consent?, Span), on.close) {
  fn save(span: Span) {
    if await save_with_consent(consent => await on.save((consent, span))) { await on.close() }
  }

  <dialog.Dialog aria-label="Absence" on.close={on.close()}>
    // allow(unchecked-edit): A change is sent with the absence as its row showed it.
    <form data-never-store="" on.submit={await save(form)}>
      <h2>"Absence"</h2>
      <div class="ends">
        <Field label="First day" name="first_day" type="date" value={initial.first_day} required/>
        <Field label="From round" name="first_round" type="number" value={initial.first_round}/>
        <Field label="Last day" name="last_day" type="date" value={initial.last_day} required/>
        <Field label="Through round" name="last_round" type="number" value={initial.last_round}/>
      </div>
      <p class="muted">"Leave a round blank to take in the whole day."</p>
      <footer>
        <button type="button" on.click={on.close()}>"Cancel"</button>
        <button class="primary">"Save absence"</button>
      </footer>
    </form>
  </dialog.Dialog>
}
