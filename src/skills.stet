// Who is qualified for which station.
import calls { Seen }
import fields
import time { Date }
import server/backend { Now, Staff, User }
import ../share/consent { Consent }
import ../share/wording { month_and_day }
import ./qualification { Standing, Term }
import ./reopening
import ./schedule { days_after }
import ./state { State }
import ./stations { RatedStation }

pub data Skill {
  operator_id: Text,
  station_id: Text,
  since: Date,
  through: Date,
  last_chance: Date?,
  standing: Standing,
}

pub data SkillRow { key id: Text, name: Text, skills: List<Skill> }

pub Skill is fields.Fields
pub SkillRow is fields.Fields

pub data Matrix { today: Date, stations: List<RatedStation>, people: List<SkillRow> }

fn skill(db: State, operator_id: Str, station_id: Str, today: Date) -> Skill? {
  term = try db.qualification(operator_id, station_id)
  last_chance = db.last_chance(operator_id, term)
  Skill {
    operator_id,
    station_id,
    since: term.since,
    through: term.through,
    last_chance,
    standing: term.standing(last_chance, today),
  }
}

pub fn skills_of(db: State, operator_id: Str, today: Date) -> List<Skill> {
  stations.in_use(db).filter_map(station => skill(db, operator_id, station.id, today))
}

export query matrix(_user: User, db: State, now: Now) -> Matrix {
  today = db.today(now)
  people =
    db.crew_ids().map(id => SkillRow { id, name: db.name_of(id), skills: skills_of(db, id, today) })
  Matrix { today, stations: stations.in_use(db), people }
}

// `since` may be in the past, so that a line can bring over the records that it already has.
// Returns what to tell the supervisor, if the qualification gets less than a whole period.
export mutation sign_off(
  staff: Staff,
  edit db: State,
  now: Now,
  operator_id: Text,
  station_id: Text,
  since: Date,
) -> Text? {
  if not db.is_on_crew(operator_id) {
    fail calls.not_found("That person is no longer on the crew.")
  }

  station = stations.get_in_use(db, station_id)
  today = db.today(now)
  if db.qualification(operator_id, station_id) is some(held) and today <= held.through {
    fail calls.invalid(
      "{db.name_of(operator_id)} is already qualified. Only a worked turn renews that."
    )
  }

  if since > today {
    fail calls.invalid("That day hasn't come yet.", field: "since")
  }

  period_ends = days_after(since, station.lapse_days)
  if period_ends < today {
    fail calls.invalid(
      "That would already have lapsed, after {month_and_day(period_ends)}.",
      field: "since",
    )
  }

  is_replacing = db.sign_offs.has((operator_id, station_id))
  through = last_day_allowed(db, operator_id, station_id, today, period_ends)
  db.sign_offs.put((operator_id, station_id), Term { since, through })
  db.withdrawn.remove((operator_id, station_id))
  notice = cut_short_notice(db, operator_id, station_id, period_ends)

  // The rules ask that every upcoming turn is still qualified once a sign-off has been replaced.
  // None rests on one that has lapsed, so there's no consent to ask for.
  if is_replacing { reopening.settle(edit db, staff, now, none) }
  notice
}

// Until a qualification would have lapsed, a sign-off is held to the earlier one's own last day.
// Renewals stay with their turns, so that taking a mark back still takes one away.
fn last_day_allowed(
  db: State,
  operator_id: Str,
  station_id: Str,
  today: Date,
  period_ends: Date,
) -> Date {
  earlier = db.latest_sign_off(operator_id, station_id) else return period_ends
  still_runs = today <= earlier.through or db.is_renewed_through(operator_id, station_id, today)
  if still_runs { min(period_ends, earlier.through) } else { period_ends }
}

fn cut_short_notice(db: State, operator_id: Str, station_id: Str, period_ends: Date) -> Text? {
  term = try db.qualification(operator_id, station_id)
  if term.through >= period_ends { return none }
  "{db.name_of(operator_id)} is qualified only through {month_and_day(term.through)}, the last day of "
    + "the qualification that was withdrawn. Only a worked turn renews it."
}

export mutation withdraw(
  staff: Staff,
  edit db: State,
  now: Now,
  consent: Consent?,
  seen: Seen<Skill>,
) {
  Skill { operator_id, station_id, .. } = seen.value
  saved = skill(db, operator_id, station_id, db.today(now)) else return
  seen.check_unchanged(saved)
  signed = db.sign_offs.get((operator_id, station_id)) else panic("a skill has a sign-off")
  db.withdrawn.put((operator_id, station_id), signed)
  db.sign_offs.remove((operator_id, station_id))
  reopening.settle(edit db, staff, now, consent)
}
