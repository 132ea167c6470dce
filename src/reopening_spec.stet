// What the proofs of the rules need to know about settling the board. None of this runs.
part of reopening

spec fn is_left_alone(before: State, after: State, date: Date) -> Bool {
  identical(after.days.row(date), before.days.row(date))
}

spec fn is_settled(before: State, after: State, date: Date, now: Moment) -> Bool {
  was = before.days.row(date) else return after.days.row(date) is none
  after.days.row(date) is some(day) and is_rebooking(before, date, was, day, now)
}

spec fn is_rebooking(db: State, date: Date, was: Day, day: Day, now: Moment) -> Bool {
  adds_nothing(was, day)
    and keeps_started(was, day, now)
    and state.day_is_covered(db, date, day, now)
    and is_rated_afresh(db, was, day, now)
    and every id: Text {
      day.is_within(id, state.own_limits(db, id, date)) or is_spared(was, day, id, now)
    }
}

// There's no new clash, booking or mark.
spec fn adds_nothing(was: Day, day: Day) -> Bool {
  (day.is_orderly() or not was.is_orderly()) and every turn in day.turns {
    was.has_booking(turn) and (was.turns.has(turn) or not turn.is_worked())
  }
}

// This person has no turn to come, and no more strain than they had.
spec fn is_spared(was: Day, day: Day, id: Str, now: Moment) -> Bool {
  (every turn in day.turns { turn.operator_id != id or not day.is_upcoming(turn, now) })
    and every body_part: BodyPart { day.strain(id, body_part) <= was.strain(id, body_part) }
}

// Only a turn that's no longer to come may keep ratings that its station doesn't have.
spec fn is_rated_afresh(db: State, was: Day, day: Day, now: Moment) -> Bool {
  every turn in day.turns {
    db.stations.row(turn.slot.station_id)?.ratings == turn.ratings
      or (was.turns.has(turn) and not day.is_upcoming(turn, now))
  }
}

spec fn keeps_started(was: Day, day: Day, now: Moment) -> Bool {
  every turn in was.turns {
    was.is_upcoming(turn, now) or (day.turns.has(turn) and identical(day.rounds, was.rounds))
  }
}

// Turns are checked against the board as it was. That's sound because no worked turn is lost.
proof fn settling_keeps_renewals(before: State, after: State, date: Date, now: Moment) {
  require every other: Date {
    is_left_alone(before, after, other) or is_settled(before, after, other, now)
  }

  claim every operator_id: Text {
    every station_id: Text {
      if state.is_renewed(before, operator_id, station_id, date) {
        state.is_renewed(after, operator_id, station_id, date)
      }
    }
  }
}
