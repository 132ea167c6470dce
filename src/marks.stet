// Marking which turns were worked. A supervisor releases one that wasn't (turns.stet).
import calls { Seen }
import time { Date }
import server/backend { Now, Staff }
import ../share/consent { Consent }
import ../share/strain { BodyPart }
import ./access
import ./board { Holder }
import ./day { Turn }
import ./obstacles
import ./reopening
import ./schedule { Hours }
import ./state { State }
import ./turns { Booking }

pub data UnmarkedTurn { station: Text, holder: Holder }
pub data UnmarkedRound { date: Date, index: Size, hours: Hours, turns: List<UnmarkedTurn> }

// The rounds that have started and still have turns to mark, oldest first.
export query waiting(staff: Staff, db: State, now: Now) -> List<UnmarkedRound> {
  user = access.as_user(staff)
  var rounds = List<UnmarkedRound>()
  for date in dates_with_unmarked_turns(db) {
    day = db.day(date)
    for index, round in day.rounds {
      unmarked = day.turns.filter(turn => turn.slot.round == index and not turn.is_worked())
      if unmarked.is_empty() or not day.has_started(index, now) { continue }
      listed = unmarked.sorted_by(turn => turn.slot.station_id).map(turn => UnmarkedTurn {
        station: db.station_name(turn.slot.station_id),
        holder: board.holder(db, user, now, date, day, turn),
      })

      rounds.push(UnmarkedRound { date, index, hours: round.hours, turns: listed })
    }
  }

  rounds
}

export query waiting_count(_staff: Staff, db: State, now: Now) -> Int {
  dates_with_unmarked_turns(db).sum(date => {
    day = db.day(date)
    day.turns.count(turn => not turn.is_worked() and day.has_started(turn.slot.round, now))
  })
}

fn dates_with_unmarked_turns(db: State) -> List<Date> {
  var dates = db.days.all_by(it => it.unmarked).keys().sorted()
  dates.dedup()
  dates
}

// Marks one turn, or several from the same day. If any has changed since it was seen, none is
// marked. Those that are ruled out are skipped, and it's refused if that leaves none.
export mutation mark_worked(
  _staff: Staff,
  edit db: State,
  now: Now,
  date: Date,
  seen: Seen<List<Booking>>,
) {
  // Each turn that the supervisor chose ends up marked unless it's ruled out, and no other does.
  claim if succeeds {
    every booking in seen.value { is_marked(db, date, booking) }
  }

  claim if succeeds { marks_no_others(old db, db, date, seen.value) }

  mark(edit db, now, date, seen)
}

// A single turn's button can't send a list of one. The page would take that for another row than
// its round's list, and so blame someone else for the change in the round.
export mutation mark_one(_staff: Staff, edit db: State, now: Now, seen: Seen<Booking>) {
  claim if succeeds { is_marked(db, seen.value.date, seen.value) }
  claim if succeeds { marks_no_others(old db, db, seen.value.date, [seen.value]) }

  mark(edit db, now, seen.value.date, Seen.of([seen.value]))
}

spec fn is_marked(db: State, date: Date, booking: Booking) -> Bool {
  db.days.row(date) is some(day) and any turn in day.turns {
    turn.slot == booking.slot
      and turn.operator_id == booking.operator_id
      and (turn.is_worked() or db.rules_out(date, turn))
  }
}

spec fn marks_no_others(before: State, after: State, date: Date, chosen: [Booking]) -> Bool {
  if before.days.row(date) is some(was) and after.days.row(date) is some(day) {
    every turn in day.turns {
      was.turns.has(turn) or any booking in chosen { booking.slot == turn.slot }
    }
  }
}

fn mark(edit db: State, now: Moment, date: Date, seen: Seen<List<Booking>>) {
  var day = db.day(date)
  chosen = seen.value.filter_map(booking => day.turn_at(booking.slot))
  seen.check_unchanged(chosen.map(turn => Booking(date, turn)))
  if chosen.is_empty() { return }
  if chosen.any(turn => not day.has_started(turn.slot.round, now)) {
    fail calls.invalid("That round hasn't started yet.")
  }

  reasons =
    chosen.filter_map(turn => obstacles.why_ruled_out(db, turn.operator_id, date, turn.slot.round))
  if reasons.size == chosen.size {
    fail calls.invalid("{reasons[0]}, so that can't be marked as worked.")
  }

  prove every booking in seen.value {
    any turn in day.turns { chosen.has(turn) and booking == Booking(date, turn) }
  }

  spec unmarked = day
  for i in 0..day.turns.size {
    // Marking changes nobody's strain.
    invariant every id: Text {
      every body_part: BodyPart { day.strain(id, body_part) == unmarked.strain(id, body_part) }
    }

    invariant day.turns.size == unmarked.turns.size and every j in 0..day.turns.size {
      (was, turn) = (unmarked.turns[j], day.turns[j])
      if j < i and chosen.has(was) and not db.rules_out(date, was) {
        turn.is_worked() and turn == Turn { ..was, status: turn.status }
      } else {
        turn == was
      }
    }

    turn = day.turns[i]
    if chosen.has(turn) and not turn.is_worked() and not db.rules_out(date, turn) {
      day.turns[i].status = :worked(db.renewal_for(turn, date))
    }
  }

  prove every turn in day.turns {
    unmarked.turns.has(turn)
      or (day.has_started(turn.slot.round, now)
        and turn.status == :worked(db.renewal_for(turn, date)))
  }

  db.days.put(date, day)
}

// For a mark that was a mistake. Its renewal goes with it.
export mutation unmark(
  staff: Staff,
  edit db: State,
  now: Now,
  consent: Consent?,
  seen: Seen<Booking>,
) {
  var day = db.day(seen.value.date)
  turn = turns.turn_as_seen(day, seen)
  index = day.turns.find(turn) else panic("it has just been found")
  spec marked = day
  day.turns[index].status = :booked

  // The proofs of the rules need to know that only the mark has changed.
  prove day.is_orderly() == marked.is_orderly()
  prove every id: Text {
    every body_part: BodyPart { day.strain(id, body_part) == marked.strain(id, body_part) }
  }

  prove every held in day.turns { state.holds_with_any_status(marked, held) }
  prove every held: Turn { day.has_booking(held) == marked.has_booking(held) }
  prove every held in day.turns { marked.turns.has(held) or not held.is_worked() }
  prove every held in marked.turns { day.turns.has(held) or held == turn }
  prove day.turns.has(Turn { ..turn, status: :booked })
  db.days.put(seen.value.date, day)
  reopening.settle(edit db, staff, now, consent)
}
