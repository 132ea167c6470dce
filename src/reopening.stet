// Keeps the upcoming turns right when something that they were booked under changes, such as a
// rating, a limit or a qualification.
import calls
import time { Date }
import server/backend { Staff, User }
import ../share/wording { month_and_day }
import ./access
import ./day { Day, Turn }
import ./state { State }
import ./turns { Booking }

const max_named_turns = 3

// A mutation calls this after its own edit. It reopens the turns that no longer fit. Unless the
// supervisor has agreed to that, it fails and names them, so that a typo can't empty the board.
pub fn settle(edit db: State, staff: Staff, now: Moment, may_reopen: Bool) {
  var reopened = List<Booking>()
  for date in db.unfinished_dates(now) {
    was = db.days.get(date) else continue
    day = rebooked(db, User.of_staff(staff), date, was, now)
    reopened += was.turns.filter(turn => not day.has_booking(turn)).map(turn => Booking(date, turn))
    db.days.put(date, day)
  }

  if not reopened.is_empty() and not may_reopen {
    fail calls.invalid(warning(db, reopened)).with_code(wording.would_reopen)
  }
}

// Turns that have started stay as they are. The rest are booked again from the earliest on, so it's
// someone's later turns that give way.
fn rebooked(db: State, user: User, date: Date, was: Day, now: Moment) -> Day {
  has_begun = was.has_started(0, now) and not was.turns.is_empty()
  var day = Day {
    rounds: if has_begun { was.rounds } else { db.schedule.rounds_on(date) },
    turns: was.turns.filter(turn => not was.is_upcoming(turn, now)),
  }

  for turn in was.turns
      .filter(turn => was.is_upcoming(turn, now))
      .sorted_by(turn => turn.slot.round) {
    Turn { slot, operator_id, .. } = turn
    station = db.stations.get(slot.station_id) else continue
    if slot.round >= day.rounds.size or station.is_retired or not db.is_on_crew(operator_id) {
      continue
    }

    if not db.is_qualified(operator_id, slot.station_id, date) { continue }
    day.book(
      Turn { ..turn, ratings: station.ratings },
      access.limits(db, user, operator_id, date),
    ) catch _ {
      continue
    }
  }

  day
}

fn warning(db: State, reopened: [Booking]) -> Text {
  var named = reopened[..min(reopened.size, max_named_turns)].map(booking => describe(db, booking))
  if reopened.size > max_named_turns { named.push("and {reopened.size - max_named_turns} more") }
  "{reopened.size.with_noun("booked turn", "booked turns")} would no longer fit: {named.join("; ")}."
}

fn describe(db: State, booking: Booking) -> Text {
  (person, station) = (db.name_of(booking.operator_id), db.station_name(booking.slot.station_id))
  "{person} at {station} on {month_and_day(booking.date)}, round {booking.slot.round + 1}"
}
