// Each person's strain for a day.
import fields
import time { Date }
import server/backend { Now, User }
import ../share/strain { BodyPart, Limits }
import ./access
import ./day { Day }
import ./state { State }

// `total` includes `worked`, and the rest of it is only booked.
pub data Gauge { worked: Int, total: Int, limit: Int }

pub data Workload {
  key id: Text,
  name: Text,
  turns: Int,
  wrists: Gauge,
  shoulders: Gauge,
  back: Gauge,
}

pub Gauge is fields.Fields
pub Workload is fields.Fields

pub fn Workload.new(db: State, day: Day, id: Str, limits: Limits) -> Workload {
  Workload {
    id,
    name: db.name_of(id),
    turns: day.turns.count(turn => turn.operator_id == id),
    wrists: gauge(day, id, limits, :wrists),
    shoulders: gauge(day, id, limits, :shoulders),
    back: gauge(day, id, limits, :back),
  }
}

fn gauge(day: Day, id: Str, limits: Limits, body_part: BodyPart) -> Gauge {
  worked = day.turns.filter(turn => turn.operator_id == id and turn.is_worked())
  Gauge {
    worked: worked.sum(turn => Int(turn.ratings.on(body_part))),
    total: day.strain(id, body_part),
    limit: limits.on(body_part),
  }
}

// Lists whoever has a turn that day, and anyone else on the crew who has been signed off for one.
export query of_day(user: User, db: State, now: Now, chosen: Date?) -> List<Workload> {
  date = chosen else db.today(now)
  day = db.day(date)
  ids = db.crew.all().keys().filter(id => {
    day.turns.any(turn => turn.operator_id == id)
      or (db.is_on_crew(id) and db.sign_offs.count_under(id) > 0)
  })

  ids.map(id => Workload(db, day, id, access.limits(db, user, id, date)))
}
