// Who is at work: the days on which the line is open, and the rounds for which someone is away.
part of state

// This claim and that of `set_weekdays` settle every answer between them.
pub fn State.runs_on_weekday(self, date: Date) -> Bool {
  claim if @weekdays.is_empty() { result }

  dated = @weekdays.last_where(it => it.since <= date) else return true
  dated.running.has(attendance.weekday_of(date))
}

pub fn State.set_weekdays(edit self, since: Date, running: Weekdays) {
  claim identical(self, State { ..old self, weekdays: @weekdays })
  claim has_new_weekdays(old self, self, since, running)

  @weekdays.retain(dated => dated.since < since)
  @weekdays.push(DatedWeekdays { since, running })
}

pub fn State.is_open(self, date: Date) -> Bool {
  claim result == match @single_dates.row(date) {
    some(:open) => true
    some(:closed) => false
    none => @runs_on_weekday(date)
  }

  opening = @single_dates.get(date) else return @runs_on_weekday(date)
  opening is :open
}

pub fn State.absences_of(self, operator_id: Str) -> List<Absence> {
  @absences.get(operator_id) else []
}

pub fn State.is_away(self, operator_id: Str, date: Date, round: Size) -> Bool {
  claim result == has_absence(self, operator_id, date, round)

  @absences.read(operator_id, own => own.any(it => it.span.covers(date, round))) == true
}

pub fn State.ruled_out(self, operator_id: Str, date: Date, round: Size) -> RuledOut? {
  if not @is_open(date) { return :line_closed }
  if @is_away(operator_id, date, round) { :away } else { none }
}

pub fn State.rules_out(self, date: Date, turn: Turn) -> Bool {
  claim result == (not @is_open(date) or has_absence(self, turn.operator_id, date, turn.slot.round))

  @ruled_out(turn.operator_id, date, turn.slot.round) is not none
}
