// The rules that every change has to follow, whichever mutation makes it. If one is broken, nothing
// is saved. Most are in their subjects' files. Each `proved require` has the prover show that no
// mutation can break that rule.
part of state

pub State is saved_state.Stored {
  keeps_members = true
  keeps_jobs = true
  staff_role = Role.supervisor.rank()  // The lowest rank for an export that takes `Staff`.

  fn rules(before: State, after: State, edit tx: saved_state.Tx) {
    is_supervisor = tx.role >= Role.supervisor.rank()
    is_same_setup = leaves_setup_alone(before, after, tx.user_id)
    takes_none_away = takes_no_qualification_away(before, after)

    // The prover leaves the other rules to each route only if this function has one of its own.
    kept_setup = tx.keeps_rule("only a supervisor sets up the line", is_supervisor or is_same_setup)
    proved require kept_setup

    permission_rules(before, after, edit tx, is_supervisor)
    limit_rules(before, after, edit tx)
    rating_rules(before, after, edit tx)
    qualification_rules(before, after, edit tx, takes_none_away)
    booking_rules(before, after, edit tx, is_same_setup, takes_none_away)
    calendar_rules(before, after, edit tx)
    attendance_rules(before, after, edit tx)
  }

  fn invariants(before: State, after: State, edit checks: saved_state.Checks) {
    kept_order = checks.keeps_rule(
      "a turn has one person, who is in one place, and moves on at each break",
      all_changed_days(before, after, (_, was, day) => day.is_orderly() or not was.is_orderly()),
    )
    proved require kept_order
  }
}

// Tests each day that has changed, as it was and as it is. One that isn't saved counts as empty.
fn all_changed_days(before: State, after: State, rule: fn(Date, Day, Day) -> Bool) -> Bool {
  after.days.all_changes(
    before.days,
    (date, was, day) => rule(date, was else Day { rounds: [] }, day else Day { rounds: [] }),
  )
}

fn leaves_setup_alone(before: State, after: State, user_id: Str) -> Bool {
  // A new table won't compile until it's listed here.
  State {
    crew,
    stations,
    schedule,
    limits,
    light_duties,
    sign_offs,
    withdrawn,
    absences: _,
    weekdays: _,
    single_dates: _,
    days: _,
  } = after

  crew.all_changes(before.crew, (id, was, _) => id == user_id and was is none)
    and stations.all_changes(before.stations, (_, _, _) => false)
    and limits == before.limits
    and light_duties.all_changes(before.light_duties, (_, _, _) => false)
    and sign_offs.all_changes(before.sign_offs, (_, _, _) => false)
    and withdrawn.all_changes(before.withdrawn, (_, _, _) => false)
    and schedule == before.schedule
    and leaves_attendance_alone(before, after)
}
