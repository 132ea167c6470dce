// What claims say about who is at work, straight from the saved rows. None of this runs.
part of state

// A route's proof gets lost in the calendar's arithmetic if it looks inside this.
spec fn has_new_weekdays(before: State, after: State, since: Date, running: Weekdays) -> Bool {
  opaque

  every date: Date {
    after.runs_on_weekday(date)
      == if date < since {
        before.runs_on_weekday(date)
      } else {
        running.has(attendance.weekday_of(date))
      }
  }
}

spec fn has_absence(db: State, operator_id: Str, date: Date, round: Size) -> Bool {
  db.absences.row(operator_id) is some(own)
    and any absence in own { absence.span.covers(date, round) }
}

// The line is open that day, and the person isn't away for every round.
spec fn is_chance(db: State, operator_id: Str, date: Date) -> Bool {
  rounds = db.days.row(date)?.rounds.size else db.schedule.rounds.size
  db.is_open(date) and any round in 0..rounds { not has_absence(db, operator_id, date, round) }
}

spec fn is_last_chance(db: State, operator_id: Str, term: Term, date: Date) -> Bool {
  term.covers(date) and is_chance(db, operator_id, date) and every later: Date {
    if date < later <= term.through { not is_chance(db, operator_id, later) }
  }
}

spec fn is_about_to_lapse(db: State, operator_id: Str, term: Term, date: Date) -> Bool {
  any last: Date {
    is_last_chance(db, operator_id, term, last) and 0 <= time.days_between(date, last) <= 7
  }
}

// Among the days that a turn on that date would add, there's one on which the person is at work.
spec fn gains_a_chance(
  db: State,
  operator_id: Str,
  station_id: Str,
  term: Term,
  date: Date,
) -> Bool {
  station = db.stations.row(station_id) else return false
  renewed_through = date.plus_days(station.lapse_days) else return false
  any gained: Date {
    term.through < gained <= renewed_through and is_chance(db, operator_id, gained)
  }
}
