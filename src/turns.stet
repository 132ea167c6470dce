// Claiming turns, handing them out and giving them back.
import calls { Seen }
import time { Date }
import server/backend { Now, Staff, User }
import ../share/strain { BodyPart }
import ./access
import ./day { Day, Slot, Turn, fits_by_hand, go_together }
import ./obstacles { Obstacle }
import ./state { State }
import ./stations

// A turn as someone saw it when they chose to change it. Their screen may be out of date, so the
// page passes this back, and the mutation refuses if any of it has changed.
pub data Booking { date: Date, slot: Slot, operator_id: Text, is_worked: Bool }

pub fn Booking.new(date: Date, turn: Turn) -> Booking {
  Booking { date, slot: turn.slot, operator_id: turn.operator_id, is_worked: turn.is_worked() }
}

pub fn turn_as_seen(day: Day, seen: Seen<Booking>) -> Turn {
  turn = day.turn_at(seen.value.slot) else fail calls.invalid("Nobody has that turn any more.")
  seen.check_unchanged(Booking(seen.value.date, turn))
  turn
}

export mutation claim_turn(user: User, edit db: State, now: Now, date: Date, slot: Slot) {
  // A server that refused every claim would keep all the rules.
  claim if is_fair_claim(old db, user, now, date, slot)
      and (old db).keeps_renewals_in_order(user.id, slot.station_id) {
    succeeds
  }

  claim if succeeds {
    db.days.row(date) is some(day) and any turn in day.turns {
      turn.slot == slot and turn.operator_id == user.id and turn.status is :booked
    }
  }

  book(edit db, user, now, date, [Assignment { slot, operator_id: user.id }])
}

spec fn is_fair_claim(db: State, user: User, now: Moment, date: Date, slot: Slot) -> Bool {
  day = db.day(date)
  round = day.rounds.get(slot.round) else return false
  station = db.stations.row(slot.station_id) else return false
  ratings = if now < round.starts { station.ratings } else { station.ratings_at(round.starts) }
  turn = Turn { slot, operator_id: user.id, ratings }

  -7 <= time.days_between(db.today(now), date) <= 14
    and (now < round.starts or access.is_supervisor(user))
    and db.crew.row(user.id)?.has_left == false
    and not station.is_retired
    and not db.rules_out(date, turn)
    and state.is_covered(db, user.id, slot.station_id, date)
    and fits_by_hand(day.turns + [turn], user.id, state.own_limits(db, user.id, date))
    and every other in day.turns { go_together(other, turn) }
}

export mutation assign(
  staff: Staff,
  edit db: State,
  now: Now,
  date: Date,
  slot: Slot,
  operator_id: Text,
) {
  book(edit db, access.as_user(staff), now, date, [Assignment { slot, operator_id }])
}

pub data Assignment { slot: Slot, operator_id: Text }

// Books the suggestions that the supervisor saw, or else none of them.
export mutation assign_all(
  staff: Staff,
  edit db: State,
  now: Now,
  date: Date,
  assignments: List<Assignment>,
) {
  book(edit db, access.as_user(staff), now, date, assignments) catch _ {
    reasons =
      assignments.filter_map(it => obstacles.why_ruled_out(db, it.operator_id, date, it.slot.round))
    reason = reasons.first() else "The board has just changed"
    fail calls.invalid("{reason}, so nothing was booked. Check the new suggestions.")
  }
}

// Changes are made one at a time, so the second of two claims finds the turn taken.
fn book(edit db: State, user: User, now: Moment, date: Date, assignments: [Assignment]) {
  require access.is_supervisor(user) or assignments.all(it => it.operator_id == user.id)

  if assignments.is_empty() { return }

  var day = db.day(date)
  spec was = day
  for assignment in assignments {
    invariant every turn in was.turns { day.turns.has(turn) }
    invariant every turn in day.turns { was.turns.has(turn) or was.turn_at(turn.slot) is none }
    invariant every turn in day.turns {
      was.turns.has(turn) or state.has_ratings_of_its_round(db, was, turn, now)
    }

    invariant every turn in day.turns {
      was.turns.has(turn) or state.is_covered(db, turn.operator_id, turn.slot.station_id, date)
    }

    invariant every turn in day.turns { was.turns.has(turn) or not db.rules_out(date, turn) }
    invariant identical(day.rounds, was.rounds)
    invariant access.is_supervisor(user) or every turn in day.turns {
      was.turns.has(turn) or (turn.operator_id == user.id and was.is_upcoming(turn, now))
    }

    invariant day.taken_back.size <= was.taken_back.size
    invariant every lost in day.taken_back { was.taken_back.has(lost) }
    invariant access.is_supervisor(user) or every lost in was.taken_back {
      day.taken_back.has(lost) or (lost.operator_id == user.id and day.has_booking(lost))
    }

    invariant every id: Text {
      day.is_within(id, state.own_limits(db, id, date))
        or every body_part: BodyPart { day.strain(id, body_part) == was.strain(id, body_part) }
    }

    turn = allowed_turn(db, user, now, date, day, assignment)
    day.book(turn, access.limits(db, user, turn.operator_id, date)) catch clash {
      fail calls.invalid(Obstacle.clash(clash).explain(db))
    }
  }

  db.days.put(date, day)
}

// Checks all that doesn't depend on the day's other turns.
fn allowed_turn(
  db: State,
  user: User,
  now: Moment,
  date: Date,
  day: Day,
  assignment: Assignment,
) -> Turn {
  Assignment { slot, operator_id } = assignment
  if slot.round >= day.rounds.size { fail calls.not_found("That day has no such round.") }

  days_ahead = time.days_between(db.today(now), date)
  if access.booking_refusal(user, days_ahead, day.has_started(slot.round, now)) is some(reason) {
    fail calls.invalid(reason)
  }

  if not db.is_on_crew(operator_id) {
    fail calls.not_found("That person is no longer on the crew.")
  }

  if db.ruled_out(operator_id, date, slot.round) is some(reason) {
    fail calls.invalid(Obstacle.ruled_out(reason).explain(db))
  }

  station = stations.get_in_use(db, slot.station_id)
  qualification = db.qualification(operator_id, slot.station_id)
  if obstacles.from_qualification(qualification, date) is some(obstacle) {
    fail calls.invalid(obstacle.explain(db))
  }

  Turn { slot, operator_id, ratings: station.ratings_for(day, slot.round, now) }
}

export mutation release(user: User, edit db: State, now: Now, seen: Seen<Booking>) {
  var day = db.day(seen.value.date)
  turn = turn_as_seen(day, seen)
  if access.release_refusal(user, day, turn, now) is some(reason) { fail calls.forbidden(reason) }
  day.remove(turn)
  if turn.operator_id != user.id { day.taken_back.push(turn) }
  db.days.put(seen.value.date, day)
}
