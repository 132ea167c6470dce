// One person's turns, strain and qualifications.
import calls
import time { Date }
import server/backend { Now, User }
import ../share/strain { Ratings }
import ./access
import ./attendance { Absence }
import ./board { Holder }
import ./day { Slot }
import ./light_duty
import ./obstacles { Operator }
import ./qualification { Term }
import ./schedule { Hours, Phase }
import ./skills { Skill }
import ./state { State }
import ./stations
import ./workloads { Workload }

// `turns` are from today on, in order. `skills` have the soonest to lapse first, and `absences` the
// latest.
pub data Agenda {
  today: Date,
  is_own: Bool,
  workload: Workload,
  turns: List<PlannedTurn>,
  lost_turns: List<LostTurn>,
  skills: List<OwnSkill>,
  absences: List<Absence>,
  light_duty: light_duty.Restriction?,
  may_set_light_duty: Bool,
  may_change_absences: Bool,
}

pub data PlannedTurn { holder: Holder, station: Text, ratings: Ratings, hours: Hours, phase: Phase }

pub data LostTurn { date: Date, round: Size, station: Text }

// What can be done about a qualification that's about to lapse.
pub type Rescue = booked(date: Date) | claimable(date: Date, slot: Slot) | no_turn_fits

pub data OwnSkill { station: Text, skill: Skill, rescue: Rescue? }

// With no id, it's the user's own.
export query of_person(user: User, db: State, now: Now, chosen_id: Text?) -> Agenda {
  id = chosen_id else user.id
  if not db.crew.has(id) { fail calls.not_found("There's no such person.") }

  today = db.today(now)
  dates = db.days.all().from(today).keys()
  Agenda {
    today,
    is_own: id == user.id,
    light_duty: light_duty.current(db, user, id, today),
    may_set_light_duty: access.is_supervisor(user),
    may_change_absences: access.is_supervisor(user),
    workload: Workload(db, db.day(today), id, access.limits(db, user, id, today)),
    turns: dates.flat_map(date => turns_on(db, user, now, id, date)),
    lost_turns: if id == user.id { dates.flat_map(date => lost_on(db, id, date)) } else { [] },
    absences: db.absences_of(id).sorted_by(it => it.span.first_day).reversed(),
    skills: skills.skills_of(db, id, today)
      .sorted_by(skill => skill.through)
      .map(skill => OwnSkill {
        station: db.station_name(skill.station_id),
        skill,
        rescue: rescue(db, user, now, today, skill),
      }),
  }
}

fn turns_on(db: State, user: User, now: Moment, id: Str, date: Date) -> List<PlannedTurn> {
  day = db.day(date)
  day.turns.filter(turn => turn.operator_id == id).sorted_by(turn => turn.slot.round).map(turn => {
    PlannedTurn {
      holder: board.holder(db, user, now, date, day, turn),
      station: db.station_name(turn.slot.station_id),
      ratings: turn.ratings,
      hours: day.rounds[turn.slot.round].hours,
      phase: day.phase(turn.slot.round, now),
    }
  })
}

fn lost_on(db: State, id: Str, date: Date) -> List<LostTurn> {
  lost = db.day(date).taken_back.filter(turn => turn.operator_id == id)
  lost.map(turn => LostTurn {
    date,
    round: turn.slot.round,
    station: db.station_name(turn.slot.station_id),
  })
}

fn rescue(db: State, user: User, now: Moment, today: Date, skill: Skill) -> Rescue? {
  if skill.standing is :current(_) | :lapsed { return none }

  term = Term { since: skill.since, through: skill.through }
  if db.booked_renewal(skill.operator_id, skill.station_id, term) is some(date) {
    return :booked(date)
  }

  if skill.operator_id != user.id or skill.standing is :no_chance_left { return none }

  station = try stations.in_use(db).first_where(it => it.id == skill.station_id)
  for date in today.through(try skill.last_chance) {
    if db.days_left_to_renew(user.id, station.id, term, date) is none { continue }
    (day, operator) = (db.day(date), Operator(db, user, user.id, date))
    for round in 0..day.rounds.size {
      if not day.has_started(round, now) and operator.obstacle(day, round, station) is none {
        return :claimable(date, Slot { round, station_id: station.id })
      }
    }
  }

  :no_turn_fits
}
