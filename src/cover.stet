// Who could cover a booked turn. It's only a guide to whom to ask, and reserves nothing.
import calls
import time { Date }
import server/backend { Now, User }
import ./access
import ./day { Slot }
import ./schedule { Hours }
import ./state { State }
import ./suggestions { Choices }

pub data Cover { station: Text, hours: Hours, choices: Choices }

// It names the holder, so that a list that's open doesn't become the next holder's. The limits are
// those that `user` may know, so an operator can be offered a coworker whom light duty would stop.
export query of_turn(
  user: User,
  db: State,
  now: Now,
  date: Date,
  slot: Slot,
  holder_id: Text,
) -> Cover {
  var day = db.day(date)
  if access.cover_refusal(user, day, slot, holder_id, now) is some(reason) {
    fail calls.forbidden(reason)
  }

  day.turns.retain(turn => turn.slot != slot)
  coworkers = suggestions.crew_on(db, user, date).filter(operator => operator.id != holder_id)
  Cover {
    station: db.station_name(slot.station_id),
    hours: day.rounds[slot.round].hours,
    choices: suggestions.choices(db, user, now, date, day, slot, coworkers),
  }
}
