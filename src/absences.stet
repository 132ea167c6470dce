// Recording when someone is away.
import calls { Seen }
import time { Date }
import server/backend { Now, Staff, Tx }
import ../share/consent { Consent }
import ../share/wording { month_and_day }
import ./attendance { Absence, RoundNumber, Span }
import ./reopening
import ./state { State }
import ./stations

// This and `change` return what to tell the supervisor, if any qualification ends in that time.
export mutation record(
  staff: Staff,
  edit db: State,
  edit tx: Tx,
  now: Now,
  operator_id: Text,
  consent: Consent?,
  span: Span,
) -> Text? {
  if not db.crew.has(operator_id) { fail calls.not_found("There's no such person.") }
  check_span(db, now, span, none)
  save(edit db, operator_id, Absence { id: tx.new_id(), span })
  reopening.settle(edit db, staff, now, consent)
  last_days_notice(db, operator_id, span)
}

// allow(mass-assignment): What was seen is only compared.
export mutation change(
  staff: Staff,
  edit db: State,
  now: Now,
  operator_id: Text,
  consent: Consent?,
  seen: Seen<Absence>,
  span: Span,
) -> Text? {
  was = absence_as_seen(db, operator_id, seen)
  check_span(db, now, span, was.span)
  save(edit db, operator_id, Absence { id: was.id, span })
  reopening.settle(edit db, staff, now, consent)
  last_days_notice(db, operator_id, span)
}

// allow(mass-assignment): What was seen is only compared.
export mutation remove(_staff: Staff, edit db: State, operator_id: Text, seen: Seen<Absence>) {
  was = absence_as_seen(db, operator_id, seen)
  db.absences.put(operator_id, db.absences_of(operator_id).filter(it => it.id != was.id))
}

fn absence_as_seen(db: State, operator_id: Str, seen: Seen<Absence>) -> Absence {
  saved = db.absences_of(operator_id).first_where(it => it.id == seen.value.id)
    else fail calls.invalid("That absence has been removed.")
  seen.check_unchanged(saved)
  saved
}

fn save(edit db: State, operator_id: Str, absence: Absence) {
  claim if succeeds { state.spares_work(old db, operator_id, absence.span) }
  claim identical(db, State { ..old db, absences: db.absences })
  claim db.absences.differs_only_at(old db.absences, operator_id)
  claim db.absences_of(operator_id).has(absence) and every kept in db.absences_of(operator_id) {
    kept == absence or (old db).absences_of(operator_id).has(kept)
  }

  others = db.absences_of(operator_id).filter(it => it.id != absence.id)
  db.absences.put(operator_id, others + [absence])
  Span { first_day, last_day, .. } = absence.span
  reopening.check_spares_work(db, db.days.all().from(first_day).through(last_day).keys())
}

// Only what's newly entered is checked, so an absence that began long ago can still be changed.
fn check_span(db: State, now: Moment, span: Span, was: Span?) {
  if span.is_backward() { fail calls.invalid("That ends before it begins.") }

  if span.first_day != was?.first_day { check_date(db, now, span.first_day, "first_day") }
  if span.last_day != was?.last_day { check_date(db, now, span.last_day, "last_day") }
  if span.first_round != was?.first_round {
    check_round(db, span.first_day, span.first_round, "first_round")
  }

  if span.last_round != was?.last_round {
    check_round(db, span.last_day, span.last_round, "last_round")
  }
}

fn check_date(db: State, now: Moment, date: Date, field: Str) {
  if attendance.date_refusal(date, db.today(now)) is some(reason) {
    fail calls.invalid(reason, field: field)
  }
}

fn check_round(db: State, date: Date, round: RoundNumber?, field: Str) {
  if round is some(number) and number > db.round_count(date) {
    fail calls.invalid("{month_and_day(date)} has no round {number}.", field: field)
  }
}

fn last_days_notice(db: State, operator_id: Str, span: Span) -> Text? {
  ending = stations.in_use(db).filter_map(station => {
    last_day = try db.qualification(operator_id, station.id)?.through
    if span.touches(last_day) { Text("{station.name} ({month_and_day(last_day)})") } else { none }
  })

  if ending.is_empty() { return none }
  "Qualifications whose last day is within this absence: {ending.join(", ")}."
}
