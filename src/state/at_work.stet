// Who is at work: the days on which the line is open, and the rounds for which someone is away.
part of state

// This claim and that of `set_weekdays` settle every answer between them.
pub fn State.runs_on_weekday(self, date: Date) -> Bool {
  claim if @weekdays.is_empty() { result }

  dated = @weekdays.last_where(it => it.since <= date) else return true
  dated.running.has(attendance.weekday_of(date))
}

pub fn State.set_weekdays(edit self, since: Date, running: Weekdays) {
  claim identical(self, State { ..old self, weekdays: @weekdays })
  claim has_new_weekdays(old self, self, since, running)

  @weekdays.retain(dated => dated.since < since)
  @weekdays.push(DatedWeekdays { since, running })
}

pub fn State.is_open(self, date: Date) -> Bool {
  claim result == match @single_dates.row(date) {
    some(:open) => true
    some(:closed) => false
    none => @runs_on_weekday(date)
  }

  opening = @single_dates.get(date) else return @runs_on_weekday(date)
  opening is :open
}

pub fn State.absences_of(self, operator_id: Str) -> List<Absence> {
  @absences.get(operator_id) else []
}

pub fn State.is_away(self, operator_id: Str, date: Date, round: Size) -> Bool {
  claim result == has_absence(self, operator_id, date, round)

  @absences.read(operator_id, own => own.any(it => it.span.covers(date, round))) == true
}

pub fn State.ruled_out(self, operator_id: Str, date: Date, round: Size) -> RuledOut? {
  is_open = @is_open(date)
  @absences.read(operator_id, own => attendance.ruled_out(is_open, own, date, round))
    else attendance.ruled_out(is_open, [], date, round)
}

pub fn State.rules_out(self, date: Date, turn: Turn) -> Bool {
  claim result == (not @is_open(date) or has_absence(self, turn.operator_id, date, turn.slot.round))

  @ruled_out(turn.operator_id, date, turn.slot.round) is not none
}

// ## Rules

fn attendance_rules(before: State, after: State, edit tx: saved_state.Tx) {
  kept_attendance = tx.keeps_rule(
    "a turn that's ruled out isn't booked or marked as worked",
    books_and_marks_only_at_work(before, after),
  )
  proved require kept_attendance

  rules_out_no_more = adds_no_absence(before, after) and leaves_closed_days_alone(before, after)
  kept_upcoming = tx.keeps_rule(
    "an absence or a closed day leaves no upcoming turn ruled out",
    rules_out_no_more or upcoming_turns_are_at_work(after, tx.now),
  )
  proved require kept_upcoming

  kept_work = tx.keeps_rule(
    "an absence or a closed day rules out no worked turn",
    rules_out_no_more
      or (absences_spare_work(before, after) and closes_no_worked_day(before, after)),
  )
  proved require kept_work

  kept_terms = tx.keeps_rule(
    "an absence or a closed day changes no qualification",
    leaves_attendance_alone(before, after) or leaves_qualifications_alone(before, after),
  )
  proved require kept_terms
}

fn books_and_marks_only_at_work(before: State, after: State) -> Bool {
  all_changed_days(before, after, (date, was, day) => {
    day.turns.all(turn => {
      is_as_before = if turn.is_worked() { was.turns.has(turn) } else { was.has_booking(turn) }
      is_as_before or not after.rules_out(date, turn)
    })
  })
}

fn adds_no_absence(before: State, after: State) -> Bool {
  after.absences.all_changes(before.absences, (id, _, _) => {
    were = before.absences_of(id)
    after.absences_of(id).all(absence => were.has(absence))
  })
}

fn leaves_closed_days_alone(before: State, after: State) -> Bool {
  after.weekdays == before.weekdays
    and after.single_dates.all_changes(before.single_dates, (_, _, _) => false)
}

pub fn upcoming_turns_are_at_work(db: State, now: Moment) -> Bool {
  db.unfinished_dates(now).all(date => {
    day = db.days.get(date) else return true
    upcoming_are_at_work(db, date, day, now)
  })
}

pub fn upcoming_are_at_work(db: State, date: Date, day: Day, now: Moment) -> Bool {
  day.turns.all(turn => not day.is_upcoming(turn, now) or not db.rules_out(date, turn))
}

// Only the days of a new or changed absence are read, since a line can have years of them.
fn absences_spare_work(before: State, after: State) -> Bool {
  after.absences.all_changes(before.absences, (id, _, _) => {
    were = before.absences_of(id)
    after.absences_of(id).all(absence => were.has(absence) or spares_work(before, id, absence.span))
  })
}

pub fn spares_work(db: State, operator_id: Str, span: Span) -> Bool {
  db.days.all().from(span.first_day).through(span.last_day).keys().all(date => {
    day = db.days.get(date) else return true
    day.turns.all(turn => {
      not turn.is_worked()
        or turn.operator_id != operator_id
        or not span.covers(date, turn.slot.round)
    })
  })
}

fn closes_no_worked_day(before: State, after: State) -> Bool {
  before.days.all().keys().all(date => {
    if after.is_open(date) or not before.is_open(date) { return true }
    day = before.days.get(date) else return true
    day.turns.all(turn => not turn.is_worked())
  })
}

fn leaves_attendance_alone(before: State, after: State) -> Bool {
  after.absences.all_changes(before.absences, (_, _, _) => false)
    and leaves_closed_days_alone(before, after)
}

// A qualification comes from its sign-off and its worked turns, and from nothing else.
fn leaves_qualifications_alone(before: State, after: State) -> Bool {
  after.sign_offs.all_changes(before.sign_offs, (_, _, _) => false)
    and after.withdrawn.all_changes(before.withdrawn, (_, _, _) => false)
    and all_changed_days(before, after, (_, was, day) => {
      was.turns.all(turn => not turn.is_worked() or day.turns.has(turn))
        and day.turns.all(turn => not turn.is_worked() or was.turns.has(turn))
    })
}
