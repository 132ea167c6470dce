// One day's board: who has which turn, and what that adds up to. Nothing here knows about accounts,
// the store or the clock.
import time { Date }
import ../share/strain { BodyPart, Limits, Ratings }
import ./schedule { Phase, Round }

// A place on the board. Rounds count from 0.
pub data Slot { round: Size, station_id: Text }

// A worked turn says how long it keeps its operator qualified, which is none if they had no current
// qualification to renew. Renewals are saved nowhere else, so only a worked turn can give one.
pub type Status = booked | worked(renews_through: Date?)

// A turn keeps its own ratings, so that rating a station anew doesn't rewrite past days.
pub data Turn { slot: Slot, operator_id: Text, ratings: Ratings, status: Status = :booked }

pub fn Turn.is_worked(self) -> Bool { @status is :worked(_) }

pub fn Turn.renews_through(self) -> Date? {
  match @status {
    :worked(through) => through
    :booked => none
  }
}

// A day keeps its own rounds, for the same reason. `taken_back` has the turns that people lost by
// someone else's doing, so that they can be told.
pub data Day { rounds: List<Round>, turns: List<Turn> = [], taken_back: List<Turn> = [] }

// Why a turn can't be added to a day.
pub type Clash =
  | taken(operator_id: Text)
  | busy(station_id: Text)
  | no_change_of_station
  | over_limit(body_part: BodyPart, total: Int, limit: Int)

pub fn Day.turn_at(self, slot: Slot) -> Turn? { @turns.first_where(turn => turn.slot == slot) }

pub fn Day.has_started(self, round: Size, now: Moment) -> Bool {
  @rounds.get(round) is some(found) and found.starts <= now
}

pub fn Day.phase(self, round: Size, now: Moment) -> Phase {
  // No two rounds are under way at once, whatever times were saved.
  claim (result is :under_way)
    == (@rounds[round].starts <= now < @rounds[round].ends
      and every later in round + 1..@rounds.size { now < @rounds[later].starts })

  if now < @rounds[round].starts { return :upcoming }

  // Where the clocks go forward, an older build may have saved a round that runs into the next.
  has_given_way = @rounds[round + 1..].any(later => later.starts <= now)
  if now < @rounds[round].ends and not has_given_way { :under_way } else { :over }
}

pub fn Day.is_upcoming(self, turn: Turn, now: Moment) -> Bool {
  not turn.is_worked() and not @has_started(turn.slot.round, now)
}

pub fn Day.has_started_turn(self, now: Moment) -> Bool {
  @turns.any(turn => not @is_upcoming(turn, now))
}

// Whether this turn's operator has its slot, whatever its ratings and its status.
pub fn Day.has_booking(self, turn: Turn) -> Bool {
  @turns.any(held => held.slot == turn.slot and held.operator_id == turn.operator_id)
}

pub fn Day.remove(edit self, turn: Turn) { @turns.retain(other => other != turn) }

// Returns the last day of a qualification that ran through `last_day`, once this day's work counts.
pub fn Day.renewed_through(self, operator_id: Str, station_id: Str, last_day: Date) -> Date {
  claim result >= last_day
  claim every turn in @turns {
    if turn.operator_id == operator_id
        and turn.slot.station_id == station_id
        and turn.status is :worked(some(renewed)) {
      result >= renewed
    }
  }

  var through = last_day
  for turn in @turns {
    if turn.operator_id != operator_id or turn.slot.station_id != station_id { continue }
    if turn.renews_through() is some(renewed) and renewed > through { through = renewed }
  }

  through
}

// Booked and worked turns count alike.
pub fn Day.strain(self, operator_id: Str, body_part: BodyPart) -> Int {
  @turns.sum(turn => if turn.operator_id == operator_id {
    Int(turn.ratings.on(body_part))
  } else {
    0
  })
}

pub fn Day.is_within(self, operator_id: Str, limits: Limits) -> Bool {
  BodyPart.all.all(body_part => @strain(operator_id, body_part) <= limits.on(body_part))
}

// Whether two turns can be on the same board.
pub fn go_together(a: Turn, b: Turn) -> Bool {
  rounds_apart = (Int(a.slot.round) - b.slot.round).abs()
  is_same_station = a.slot.station_id == b.slot.station_id
  if a.operator_id == b.operator_id {
    rounds_apart > if is_same_station { 1 } else { 0 }
  } else {
    rounds_apart > 0 or not is_same_station
  }
}

// Each turn has one person, who is at no other station then, and moves on at the break.
pub fn Day.is_orderly(self) -> Bool {
  claim result == every i in 0..@turns.size {
    every j in 0..i { go_together(@turns[j], @turns[i]) }
  }

  for i, turn in @turns {
    if not @turns[..i].all(earlier => go_together(earlier, turn)) { return false }
  }

  true
}

pub fn Day.clash(self, turn: Turn, limits: Limits) -> Clash? {
  claim (result is none)
    == ((every other in @turns { go_together(other, turn) })
      and fits_by_hand(@turns + [turn], turn.operator_id, limits))

  if @turn_at(turn.slot) is some(held) { return :taken(held.operator_id) }

  Turn { slot, operator_id, ratings, .. } = turn
  if @turns.first_where(own => own.operator_id == operator_id and own.slot.round == slot.round)
      is some(other) {
    return :busy(other.slot.station_id)
  }

  is_repeat = @turns.any(own => {
    own.operator_id == operator_id
      and own.slot.station_id == slot.station_id
      and (own.slot.round + 1 == slot.round or slot.round + 1 == own.slot.round)
  })

  if is_repeat { return :no_change_of_station }

  for body_part in BodyPart.all {
    total = @strain(operator_id, body_part) + ratings.on(body_part)
    if total > limits.on(body_part) { return :over_limit(body_part, total, limits.on(body_part)) }
  }

  none
}

pub fn Day.book(edit self, turn: Turn, limits: Limits) fails Clash {
  // The other claims would hold if every turn were refused, so this says exactly when one is taken.
  claim succeeds
    == ((every other in old @turns { go_together(other, turn) })
      and fits_by_hand(old @turns + [turn], turn.operator_id, limits))
  claim if fails { identical(self, old self) } else { @turns == old @turns + [turn] }
  claim identical(@rounds, old @rounds) and (fails or @is_within(turn.operator_id, limits))

  // Nobody else's strain changes.
  claim every id: Text {
    id == turn.operator_id
      or every body_part: BodyPart { @strain(id, body_part) == (old self).strain(id, body_part) }
  }

  if @clash(turn, limits) is some(clash) { fail clash }
  @turns.push(turn)
  @taken_back.retain(lost => lost.slot != turn.slot or lost.operator_id != turn.operator_id)
}

// This spells out each part of the body, so that it shares no helper with the code that it judges.
pub spec fn fits_by_hand(turns: [Turn], operator_id: Str, limits: Limits) -> Bool {
  turns.sum(turn => if turn.operator_id == operator_id { Int(turn.ratings.wrists) } else { 0 })
      <= limits.wrists
    and turns.sum(turn => if turn.operator_id == operator_id {
      Int(turn.ratings.shoulders)
    } else {
      0
    }) <= limits.shoulders
    and turns.sum(turn => if turn.operator_id == operator_id { Int(turn.ratings.back) } else { 0 })
      <= limits.back
}
