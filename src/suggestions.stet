// Suggestions for open turns. They take light duty into account, so only supervisors can ask for
// them. cover.stet gives an operator the choices for a turn of their own, without light duty.
import time { Date }
import server/backend { Now, Staff, User }
import ./access
import ./day { Day, Slot }
import ./obstacles { Operator }
import ./ranking
import ./state { State }
import ./stations { RatedStation }
import ./turns { Assignment }
import ./workloads { Workload }

pub data Suggestion { assignment: Assignment, name: Text, lapses_in: Int? }

pub fn crew_on(db: State, user: User, date: Date) -> List<Operator> {
  claim every operator in result { db.is_on_crew(operator.id) }

  db.crew_ids().map(id => Operator(db, user, id, date))
}

// One person for each open turn that's still to come, where anyone fits.
pub fn for_day(db: State, user: User, now: Moment, date: Date) -> List<Suggestion> {
  if not access.may_plan(user, time.days_between(db.today(now), date)) { return [] }

  day = db.day(date)
  rounds = List
    .filled_by(day.rounds.size, round => Size(round))
    .filter(round => not day.has_started(round, now))
  ranking.plan(day, rounds, stations.in_use(db), crew_on(db, user, date)).map(pick => Suggestion {
    assignment: Assignment { slot: pick.turn.slot, operator_id: pick.turn.operator_id },
    name: db.name_of(pick.turn.operator_id),
    lapses_in: pick.lapses_in,
  })
}

// `workload` is as it would be with the turn.
pub data Available { workload: Workload, lapses_in: Int? }
pub data Unavailable { key id: Text, name: Text, reason: Text }

// `available` is best first. Those who were never signed off for the station aren't listed.
pub data Choices { available: List<Available> = [], unavailable: List<Unavailable> = [] }

export query for_turn(staff: Staff, db: State, now: Now, date: Date, slot: Slot) -> Choices {
  user = access.as_user(staff)
  choices(db, user, now, date, db.day(date), slot, crew_on(db, user, date))
}

pub fn choices(
  db: State,
  user: User,
  now: Moment,
  date: Date,
  day: Day,
  slot: Slot,
  crew: [Operator],
) -> Choices {
  claim every it in result.available { is_signed_off(crew, it.workload.id, slot) }
  claim every it in result.unavailable { is_signed_off(crew, it.id, slot) }

  in_use = stations.in_use(db).first_where(it => it.id == slot.station_id) else return Choices {}
  station = RatedStation { ..in_use, ratings: stations.ratings_for(db, day, slot, now) }

  available = ranking.ranked(day, slot.round, station, crew).map(candidate => {
    id = candidate.turn.operator_id
    var with_turn = copy day
    with_turn.turns.push(candidate.turn)
    Available {
      workload: Workload(db, with_turn, id, access.limits(db, user, id, date)),
      lapses_in: candidate.lapses_in,
    }
  })

  unavailable = crew
    .filter(operator => operator.qualifications.has(station.id))
    .filter_map(operator => {
      obstacle = try operator.obstacle(day, slot.round, station)
      Unavailable { id: operator.id, name: db.name_of(operator.id), reason: obstacle.explain(db) }
    })

  Choices { available, unavailable }
}

spec fn is_signed_off(crew: [Operator], id: Str, slot: Slot) -> Bool {
  any operator in crew {
    operator.id == id and operator.qualifications.has(slot.station_id)
  }
}
