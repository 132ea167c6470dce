// The rules that every change has to follow, whichever mutation makes it. If one is broken, nothing
// is saved. Each is in its subject's file, where a `proved require` has the prover show that no
// mutation can break it.
part of state

pub State is saved_state.Stored {
  keeps_members = true
  keeps_jobs = true
  staff_role = Role.supervisor.rank()  // The lowest rank for an export that takes `Staff`.

  fn rules(before: State, after: State, edit tx: saved_state.Tx) {
    is_same_setup = leaves_setup_alone(before, after, tx.user_id)
    takes_none_away = takes_no_qualification_away(before, after)

    permission_rules(before, after, edit tx, is_same_setup)
    limit_rules(before, after, edit tx)
    rating_rules(before, after, edit tx)
    qualification_rules(before, after, edit tx, takes_none_away)
    booking_rules(before, after, edit tx, is_same_setup, takes_none_away)
    calendar_rules(before, after, edit tx)
    attendance_rules(before, after, edit tx)
  }

  fn invariants(before: State, after: State, edit checks: saved_state.Checks) {
    booking_invariants(before, after, edit checks)
  }
}

// Tests each day that has changed, as it was and as it is. One that isn't saved counts as empty.
fn all_changed_days(before: State, after: State, rule: fn(Date, Day, Day) -> Bool) -> Bool {
  after.days.all_changes(
    before.days,
    (date, was, day) => rule(date, was else Day { rounds: [] }, day else Day { rounds: [] }),
  )
}
