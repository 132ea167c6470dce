// The rules on who has a turn, and when they can lose it.
part of state

fn booking_rules(
  before: State,
  after: State,
  edit tx: saved_state.Tx,
  is_same_setup: Bool,
  takes_none_away: Bool,
) {
  kept_first_claim =
    tx.keeps_rule("only an open turn is booked", books_only_open_turns(before, after))
  proved require kept_first_claim

  kept_started = tx.keeps_rule(
    "a change of setup leaves started and worked turns as they were",
    is_same_setup or keeps_started_turns(before, after, tx.now),
  )
  proved require kept_started

  kept_worked =
    tx.keeps_rule("a worked turn stays on the board", keeps_worked_turns(before, after, tx.now))
  proved require kept_worked

  kept_fitting = tx.keeps_rule(
    "only a turn that no longer fits is reopened, and it's listed as lost",
    (is_same_setup and takes_none_away) or reopens_only_unfit_turns(before, after, tx.now),
  )
  proved require kept_fitting
}

fn books_only_open_turns(before: State, after: State) -> Bool {
  all_changed_days(before, after, (_, was, day) => {
    day.turns.all(turn => was.has_booking(turn) or was.turn_at(turn.slot) is none)
  })
}

fn keeps_started_turns(before: State, after: State, now: Moment) -> Bool {
  all_changed_days(before, after, (_, was, day) => {
    was.turns.all(turn => {
      was.is_upcoming(turn, now) or (day.turns.has(turn) and day.rounds == was.rounds)
    })
  })
}

// Its mark can be taken back, though. If the clock has been set back too, it's then upcoming again.
fn keeps_worked_turns(before: State, after: State, now: Moment) -> Bool {
  all_changed_days(before, after, (_, was, day) => {
    was.turns.all(turn => {
      not turn.is_worked()
        or not was.has_started(turn.slot.round, now)
        or day.turns.has(turn)  // The next test covers this, but most proofs need no more.
        or holds_with_any_status(day, turn)
    })
  })
}

pub fn holds_with_any_status(day: Day, turn: Turn) -> Bool {
  day.turns.any(held => {
    held.slot == turn.slot and held.operator_id == turn.operator_id and held.ratings == turn.ratings
  })
}

fn reopens_only_unfit_turns(before: State, after: State, now: Moment) -> Bool {
  all_changed_days(before, after, (date, was, day) => reopens_fairly(after, date, was, day, now))
}

// `settle` claims this very function, which saves each route's proof from looking inside it.
pub fn reopens_fairly(db: State, date: Date, was: Day, day: Day, now: Moment) -> Bool {
  is_fair = was.turns.all(turn => {
    if day.has_booking(turn) or turn.is_worked() { return true }
    day.taken_back.has(turn)
      and (has_lost_its_place(db, was, day.rounds.size, turn)
        or passes_a_limit(db, date, was, day.rounds, day.turns, turn, now)
        or not db.is_qualified(turn.operator_id, turn.slot.station_id, date)
        or db.rules_out(date, turn))
  })

  // The invariant lets in no day whose turns clash with each other, but a proof starts from any.
  is_fair or not was.is_orderly()
}

// Its station, its operator or its round has gone. A day can't drop a round that the line still
// has.
pub fn has_lost_its_place(db: State, was: Day, rounds_left: Size, turn: Turn) -> Bool {
  db.stations.get(turn.slot.station_id)?.is_retired != false
    or db.crew.get(turn.operator_id)?.has_left != false
    or turn.slot.round >= max(rounds_left, min(was.rounds.size, db.schedule.rounds.size))
}

// Someone's later turns give way first, so those are no reason to reopen this one.
pub fn passes_a_limit(
  db: State,
  date: Date,
  was: Day,
  rounds: [Round],
  kept: [Turn],
  turn: Turn,
  now: Moment,
) -> Bool {
  ratings = ratings_of_round(db, rounds, turn.slot, now) else return false
  limits = own_limits(db, turn.operator_id, date)
  BodyPart.all.any(body_part => {
    strain_before(was, kept, turn, now, body_part) + ratings.on(body_part) > limits.on(body_part)
  })
}

pub fn strain_before(was: Day, kept: [Turn], turn: Turn, now: Moment, body_part: BodyPart) -> Int {
  kept.sum(other => {
    comes_first = other.operator_id == turn.operator_id
      and (other.slot.round <= turn.slot.round or not was.is_upcoming(other, now))
    if comes_first { Int(other.ratings.on(body_part)) } else { 0 }
  })
}
