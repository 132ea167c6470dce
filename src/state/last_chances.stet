// The last day on which a qualification can be renewed, and the turns that would save it.
part of state

// Whether the line is open that day, and the person isn't away for every round.
fn State.is_at_work(self, operator_id: Str, date: Date) -> Bool {
  claim result == is_chance(self, operator_id, date)

  if not @is_open(date) { return false }
  for round in 0..@round_count(date) {
    if not @is_away(operator_id, date, round) { return true }
  }

  false
}

// The latest day of a term on which its holder is at work, or none if there's no such day.
pub fn State.last_chance(self, operator_id: Str, term: Term) -> Date? {
  claim match result {
    some(date) => is_last_chance(self, operator_id, term, date)
    none => every date: Date {
      if term.covers(date) { not is_chance(self, operator_id, date) }
    }
  }

  var date = term.through
  while term.since <= date {
    invariant date <= term.through and every later: Date {
      if date < later <= term.through { not is_chance(self, operator_id, later) }
    }

    if @is_at_work(operator_id, date) { return date }

    // The days between an absence's ends are whole, so months are passed in one step.
    day_before = try date.plus_days(-1)
    date = @absences.read(operator_id, own => {
      own.first_where(it => it.span.first_day < date < it.span.last_day)?.span.first_day
        else day_before
    }) else day_before
  }

  none
}

// The days left to the last chance of a term that's about to lapse, but only if a turn on that date
// would give it a later one. It wouldn't if the time that it adds is all absence or closed days, or
// if the period is so short that it adds none.
pub fn State.days_left_to_renew(
  self,
  operator_id: Str,
  station_id: Str,
  term: Term,
  date: Date,
) -> Int? {
  claim (result is not none)
    == (term.covers(date)
      and is_about_to_lapse(self, operator_id, term, date)
      and gains_a_chance(self, operator_id, station_id, term, date))
  claim if result is some(days_left) {
    any last: Date {
      is_last_chance(self, operator_id, term, last) and days_left == time.days_between(date, last)
    }
  }

  if not term.covers(date) { return none }

  last_chance = try @last_chance(operator_id, term)
  days_left = try qualification.lapses_in(last_chance, date)
  station = try @stations.get(station_id)
  renewed = Term { ..term, through: try date.plus_days(station.lapse_days) }
  if @last_chance(operator_id, renewed) is some(later) and later > last_chance {
    days_left
  } else {
    none
  }
}

// The first day on which a term's holder is booked for a turn that would save it.
pub fn State.booked_renewal(self, operator_id: Str, station_id: Str, term: Term) -> Date? {
  booked = @days.all_with_key(it => it.unmarked, (operator_id, station_id)).keys()
  booked.first_where(date => {
    @days_left_to_renew(operator_id, station_id, term, date) is not none
      and @has_turn_to_mark(operator_id, station_id, date)
  })
}

fn State.has_turn_to_mark(self, operator_id: Str, station_id: Str, date: Date) -> Bool {
  found = @days.read(date, day => day.turns.any(turn => {
    turn.operator_id == operator_id
      and turn.slot.station_id == station_id
      and not turn.is_worked()
      and not @rules_out(date, turn)
  }))

  found == true
}
