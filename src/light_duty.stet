// Lower limits for one person, as while they recover from an injury.
import calls { Edit, Seen }
import time { Date }
import server/backend { Now, Staff, User }
import server/private_rows { Private }
import ../share/consent { Consent }
import ../share/strain { Limits }
import ./access
import ./duty_periods { LightDuty, Period }
import ./reopening
import ./state { State }

// What a supervisor enters. `through` is its last day, if it has one.
pub data Restriction { limits: Limits, through: Date? = none }

// Returns none if they have none that's still running, or if `user` may not know.
pub fn current(db: State, user: User, operator_id: Str, today: Date) -> Restriction? {
  duty = try access.light_duty(db, user, operator_id)
  if today <= (duty.through else today) {
    Restriction { limits: duty.limits, through: duty.through }
  } else {
    none
  }
}

// allow(mass-assignment): Every limit is the supervisor's to set.
export mutation set(
  staff: Staff,
  edit db: State,
  now: Now,
  operator_id: Text,
  consent: Consent?,
  change: Edit<Restriction?>,
) -> Restriction? {
  if not db.is_on_crew(operator_id) {
    fail calls.not_found("That person is no longer on the crew.")
  }

  (user, today) = (access.as_user(staff), db.today(now))
  was = access.light_duty(db, user, operator_id)
  changed = change.over(current(db, user, operator_id, today))
  if changed is some(Restriction { limits, through }) {
    if (through else today) < today { fail calls.invalid("That last day has already passed.") }
    duty = duty_periods.begun(was, Period { limits, since: today, through })
    db.light_duties.put(operator_id, Private(operator_id, duty))
  } else if duty_periods.ended(was, today) is some(past) {
    db.light_duties.put(operator_id, Private(operator_id, past))
  } else {
    db.light_duties.remove(operator_id)
  }

  reopening.settle(edit db, staff, now, consent)
  changed
}

// Any light duty that would start after `today` starts then instead.
pub fn start_all_by(edit db: State, staff: Staff, today: Date) {
  for id in db.light_duties.all().keys() {
    if access.light_duty(db, access.as_user(staff), id) is some(duty) and today < duty.since {
      db.light_duties.put(id, Private(id, LightDuty { ..duty, since: today }))
    }
  }
}
