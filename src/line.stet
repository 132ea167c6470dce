// The settings of the whole line: its daily limits and its rounds.
import calls { Edit }
import text_search
import time { Date }
import tzdata
import server/backend { Now, Staff }
import ../share/consent { Consent }
import ../share/strain { Limits }
import ./changeover
import ./reopening
import ./schedule { Schedule }
import ./state { State }

pub data Settings { limits: Limits, schedule: Schedule }

export query current(_staff: Staff, db: State, now: Now) -> Settings {
  Settings { limits: db.limits_on(db.today(now)), schedule: db.schedule }
}

// allow(mass-assignment): Every field is the supervisor's to set.
export mutation set_limits(
  staff: Staff,
  edit db: State,
  now: Now,
  consent: Consent?,
  change: Edit<Limits>,
) -> Limits {
  // New limits apply from today on, and earlier days keep theirs.
  claim if succeeds {
    every date: Date {
      db.limits_on(date)
        == if date < (old db).today(now) { (old db).limits_on(date) } else { result }
    }
  }

  today = db.today(now)
  limits = change.over(db.limits_on(today))
  db.set_limits(today, limits)
  reopening.settle(edit db, staff, now, consent)
  limits
}

// allow(mass-assignment): Every field is the supervisor's to set.
export mutation set_schedule(
  staff: Staff,
  edit db: State,
  now: Now,
  consent: Consent?,
  change: Edit<Schedule>,
) -> Schedule {
  changed = change.over(db.schedule)
  if changed.problem() is some(problem) { fail calls.invalid(problem) }
  if changed != db.schedule { changeover.switch_to(edit db, staff, now, consent, changed) }
  changed
}

const max_zones_offered = 12

export query time_zones(_staff: Staff, search: Text) -> List<Text> {
  var found = tzdata.names().filter(name => text_search.contains(name, search.replace(" ", "_")))
  found.truncate(max_zones_offered)
  found
}
