// What the proofs of the rules need to know about settling the board. None of this runs.
part of reopening

spec fn is_left_alone(before: State, after: State, date: Date) -> Bool {
  identical(after.days.row(date), before.days.row(date))
}

spec fn is_settled(before: State, after: State, date: Date, now: Moment) -> Bool {
  was = before.days.row(date) else return after.days.row(date) is none
  after.days.row(date) is some(day) and is_rebooking(before, date, was, day, now)
}

spec fn loses_only_agreed_turns(
  before: State,
  after: State,
  consent: Consent?,
  about_records: Warning?,
) -> Bool {
  opaque

  any listed: List<Booking> {
    wanted = about_records?.consent.and_also(consent_to(listed)) else consent_to(listed)
    (listed.is_empty() or consent == wanted)
      and every date: Date { loses_only(listed, before, after, date) }
  }
}

spec fn loses_only(listed: [Booking], before: State, after: State, date: Date) -> Bool {
  opaque

  was = before.days.row(date) else return true
  after.days.row(date) is some(day)
    and every turn in was.turns { day.has_booking(turn) or listed.has(Booking(date, turn)) }
}

spec fn have_no_started_turns(db: State, dates: [Date], now: Moment) -> Bool {
  every date in dates {
    if db.days.row(date) is some(day) { not day.has_started_turn(now) }
  }
}

spec fn keeps_rounds(before: State, after: State, date: Date) -> Bool {
  was = before.days.row(date) else return true
  after.days.row(date) is some(day) and identical(day.rounds, was.rounds)
}

spec fn is_rebooking(db: State, date: Date, was: Day, day: Day, now: Moment) -> Bool {
  adds_nothing(was, day) and keeps_started(was, day, now) and every id: Text {
    day.is_within(id, state.own_limits(db, id, date)) or is_spared(was, day, id, now)
  }
}

// There's no new clash, booking or mark.
spec fn adds_nothing(was: Day, day: Day) -> Bool {
  (day.is_orderly() or not was.is_orderly()) and every turn in day.turns {
    was.has_booking(turn) and (was.turns.has(turn) or not turn.is_worked())
  }
}

// This person has no turn to come, and no more strain than they had.
spec fn is_spared(was: Day, day: Day, id: Str, now: Moment) -> Bool {
  (every turn in day.turns { turn.operator_id != id or not day.is_upcoming(turn, now) })
    and every body_part: BodyPart { day.strain(id, body_part) <= was.strain(id, body_part) }
}

// A turn that hadn't started gets its round's ratings, or else it and its round stay as they were.
spec fn is_rated_afresh(db: State, was: Day, day: Day, now: Moment) -> Bool {
  every turn in day.turns {
    (state.has_ratings_of_its_round(db, day, turn, now)
        and not was.has_started(turn.slot.round, now))
      or (was.turns.has(turn) and identical(day.rounds, was.rounds))
  }
}

spec fn keeps_started(was: Day, day: Day, now: Moment) -> Bool {
  every turn in was.turns {
    was.is_upcoming(turn, now) or (day.turns.has(turn) and identical(day.rounds, was.rounds))
  }
}

// A proof starts from any rows at all, even a day whose turns clash with each other.
spec fn keeps_what_fits(db: State, date: Date, was: Day, day: Day, now: Moment) -> Bool {
  not was.is_orderly() or every turn in was.turns {
    day.has_booking(turn) or (day.taken_back.has(turn) and is_unfit(db, date, was, day, turn, now))
  }
}

spec fn is_unfit(db: State, date: Date, was: Day, day: Day, turn: Turn, now: Moment) -> Bool {
  state.has_lost_its_place(db, was, day.rounds.size, turn)
    or state.passes_a_limit(db, date, was, day.rounds, day.turns, turn, now)
    or not state.is_covered(db, turn.operator_id, turn.slot.station_id, date)
    or db.rules_out(date, turn)
}

// All the turns that have been kept so far had started, or are no later than this one.
spec fn comes_after(was: Day, day: Day, turn: Turn, now: Moment) -> Bool {
  every kept in day.turns {
    kept.slot.round <= turn.slot.round or not was.is_upcoming(kept, now)
  }
}

proof fn all_strain_comes_first(was: Day, day: Day, turn: Turn, now: Moment) {
  require comes_after(was, day, turn, now)
  claim every body_part: BodyPart {
    state.strain_before(was, day.turns, turn, now, body_part)
      == day.strain(turn.operator_id, body_part)
  }
}

// Keeping more turns makes no room for one that didn't fit.
proof fn stays_over_limit(
  db: State,
  date: Date,
  was: Day,
  rounds: [Round],
  kept: [Turn],
  added: Turn,
  now: Moment,
) {
  claim every turn: Turn {
    every more: List<Turn> {
      if more == kept + [added] and state.passes_a_limit(db, date, was, rounds, kept, turn, now) {
        state.passes_a_limit(db, date, was, rounds, more, turn, now)
      }
    }
  }
}

// Turns are checked against the board as it was. That's sound because no worked turn comes or goes.
proof fn settling_keeps_renewals(before: State, after: State, date: Date, now: Moment) {
  require every other: Date {
    is_left_alone(before, after, other) or is_settled(before, after, other, now)
  }

  claim every operator_id: Text {
    every station_id: Text {
      state.is_renewed(after, operator_id, station_id, date)
        == state.is_renewed(before, operator_id, station_id, date)
    }
  }
}
