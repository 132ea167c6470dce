// The settings of the whole line: its daily limits and its rounds.
import calls { Edit }
import text_search
import time { Date }
import tzdata
import server/backend { Now, Staff }
import ../share/consent { Consent }
import ../share/strain { Limits }
import ../share/wording { month_and_day }
import ./light_duty
import ./reopening
import ./schedule { Schedule, days_after }
import ./state { State }

pub data Settings { limits: Limits, schedule: Schedule }

export query current(_staff: Staff, db: State, now: Now) -> Settings {
  Settings { limits: db.limits_on(db.today(now)), schedule: db.schedule }
}

// allow(mass-assignment): Every field is the supervisor's to set.
export mutation set_limits(
  staff: Staff,
  edit db: State,
  now: Now,
  consent: Consent?,
  change: Edit<Limits>,
) -> Limits {
  // New limits apply from today on, and earlier days keep theirs.
  claim if succeeds {
    every date: Date {
      db.limits_on(date)
        == if date < (old db).today(now) { (old db).limits_on(date) } else { result }
    }
  }

  today = db.today(now)
  limits = change.over(db.limits_on(today))
  db.set_limits(today, limits)
  reopening.settle(edit db, staff, now, consent)
  limits
}

// allow(mass-assignment): Every field is the supervisor's to set.
export mutation set_schedule(
  staff: Staff,
  edit db: State,
  now: Now,
  consent: Consent?,
  change: Edit<Schedule>,
) -> Schedule {
  changed = change.over(db.schedule)
  if changed.problem() is some(problem) { fail calls.invalid(problem) }
  if changed == db.schedule { return changed }

  was_today = db.today(now)
  db.schedule = changed
  check_shifts_are_apart(db, now)

  today = today_once_settled(db, now)
  if today < was_today {
    if db.day(was_today).has_begun(now) {
      fail calls.invalid(
        "That would give {month_and_day(today)} a round that isn't over, and work on "
          + "{month_and_day(was_today)} has already begun."
      )
    }

    // The limits that are in force have to go back with it.
    db.set_limits(today, db.limits_on(was_today))
    light_duty.start_all_by(edit db, staff, today)
  }

  reopening.settle(edit db, staff, now, consent, has_new_rounds: true)
  changed
}

// A day whose work hasn't begun is about to get the new rounds, as if it had never been saved.
fn today_once_settled(db: State, now: Moment) -> Date {
  var settled = copy db
  for date in db.unfinished_dates(now) {
    // allow(lost-edit): It's a dry run, since the limits have to be moved before `settle` reads them.
    if not db.day(date).has_begun(now) { settled.days.remove(date) }
  }

  settled.today(now)
}

// Each day's turns are checked by themselves, so someone could be booked in both of two shifts.
fn check_shifts_are_apart(db: State, now: Moment) {
  for date in db.unfinished_dates(now) {
    day = db.day(date)
    if not day.has_begun(now) { continue }

    // No two time zones are far enough apart for any other day to reach this one.
    for other in days_after(date, -3).through(days_after(date, 3)) {
      if db.day(other).has_begun(now) { continue }
      if schedule.will_overlap(day.rounds, db.schedule.rounds_on(other), now) {
        shifts = "The shifts of {month_and_day(date)} and {month_and_day(other)}"
        fail calls.invalid("{shifts} would overlap, since one that has begun keeps its rounds.")
      }
    }
  }
}

const max_zones_offered = 12

export query time_zones(_staff: Staff, search: Text) -> List<Text> {
  var found = tzdata.names().filter(name => text_search.contains(name, search.replace(" ", "_")))
  found.truncate(max_zones_offered)
  found
}
