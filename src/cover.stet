// Who could cover a booked turn. It's only a guide to whom to ask, and reserves nothing.
import calls
import time { Date }
import server/backend { Now, User }
import ../share/strain { Limits }
import ./access
import ./day { Slot }
import ./roles { Role }
import ./schedule { Hours }
import ./state { State }
import ./suggestions { Choices }
import ./workloads { Workload }

pub data Cover { station: Text, hours: Hours, choices: Choices }

// It names the holder, so that a list that's open doesn't become the next holder's. The limits are
// those that `user` may know, so an operator can be offered a coworker whom light duty would stop.
export query of_turn(
  user: User,
  db: State,
  now: Now,
  date: Date,
  slot: Slot,
  holder_id: Text,
) -> Cover {
  claim succeeds
    == ((user.id == holder_id or user.role >= Role.supervisor.rank())
      and has_upcoming_turn(db, holder_id, date, slot, now))

  // Nobody is sent to ask themselves, or someone who has left or was never signed off there.
  claim if succeeds {
    every it in result.choices.available { is_coworker(db, it.workload.id, holder_id, slot) }
  }

  claim if succeeds {
    every it in result.choices.unavailable { is_coworker(db, it.id, holder_id, slot) }
  }

  // An operator's bars give away nobody's light duty.
  claim if succeeds and user.role < Role.supervisor.rank() {
    every it in result.choices.available { shows_limits(it.workload, db.limits_on(date)) }
  }

  var day = db.day(date)
  if access.cover_refusal(user, day, slot, holder_id, now) is some(reason) {
    fail calls.forbidden(reason)
  }

  day.turns.retain(turn => turn.slot != slot)
  coworkers = suggestions.crew_on(db, user, date).filter(operator => operator.id != holder_id)
  Cover {
    station: db.station_name(slot.station_id),
    hours: day.rounds[slot.round].hours,
    choices: suggestions.choices(db, user, now, date, day, slot, coworkers),
  }
}

spec fn has_upcoming_turn(db: State, id: Str, date: Date, slot: Slot, now: Moment) -> Bool {
  day = db.days.row(date) else return false
  turn = day.turns.first_where(it => it.slot == slot) else return false
  round = day.rounds.get(slot.round) else return false
  turn.operator_id == id and turn.status is :booked and now < round.starts
}

spec fn is_coworker(db: State, id: Str, holder_id: Str, slot: Slot) -> Bool {
  id != holder_id and db.crew.row(id)?.has_left == false and db.sign_offs.has((id, slot.station_id))
}

spec fn shows_limits(workload: Workload, limits: Limits) -> Bool {
  workload.wrists.limit == limits.wrists
    and workload.shoulders.limit == limits.shoulders
    and workload.back.limit == limits.back
}
