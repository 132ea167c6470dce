// A change of rounds or of time zone, which can change which day is today.
import calls
import time { Date }
import server/backend { Staff }
import ../share/consent { Consent }
import ../share/wording { month_and_day }
import ./light_duty
import ./reopening
import ./schedule { Schedule, days_after }
import ./state { State }

pub fn switch_to(edit db: State, staff: Staff, now: Moment, consent: Consent?, changed: Schedule) {
  // A day on which a turn has started keeps its rounds, and the other saved days get the new ones.
  saved = db.unfinished_dates(now)
  rescheduled = saved.filter(date => not db.day(date).has_started_turn(now))
  kept = saved.filter(date => not rescheduled.has(date))

  was_today = db.today(now)
  db.schedule = changed
  check_shifts_are_apart(db, kept, now)

  // The limits have to be in place before `settle` books the turns again.
  today = db.today(now, rescheduled: rescheduled)
  if today < was_today { take_today_back(edit db, staff, now, was_today, today) }
  reopening.settle(edit db, staff, now, consent, rescheduled: rescheduled)
}

// Each day's turns are checked by themselves, so someone could be booked in both of two shifts.
fn check_shifts_are_apart(db: State, kept: [Date], now: Moment) {
  for date in kept {
    rounds = db.day(date).rounds

    // No two time zones are far enough apart for any other day to reach this one.
    for other in days_after(date, -3).through(days_after(date, 3)) {
      if not kept.has(other) and schedule.will_overlap(rounds, db.schedule.rounds_on(other), now) {
        shifts = "The shifts of {month_and_day(date)} and {month_and_day(other)}"
        fail calls.invalid("{shifts} would overlap, since one that has begun keeps its rounds.")
      }
    }
  }
}

// The limits and light duty that are in force go back with it.
fn take_today_back(edit db: State, staff: Staff, now: Moment, was_today: Date, today: Date) {
  if db.day(was_today).has_started_turn(now) {
    fail calls.invalid(
      "That would give {month_and_day(today)} a round that isn't over, and work on "
        + "{month_and_day(was_today)} has already begun."
    )
  }

  db.set_limits(today, db.limits_on(was_today))
  light_duty.start_all_by(edit db, staff, today)
}
