// The rules on what an operator may do to a day's board. The routes ask access.stet.
part of state

fn permission_rules(before: State, after: State, edit tx: saved_state.Tx, is_supervisor: Bool) {
  kept_own_turns = tx.keeps_rule(
    "an operator only claims or gives back their own turns, before they start",
    is_supervisor or changes_only_own_turns(before, after, tx.user_id, tx.now),
  )
  proved require kept_own_turns

  kept_rounds = tx.keeps_rule(
    "an operator doesn't change a day's rounds",
    is_supervisor or leaves_rounds_alone(before, after),
  )
  proved require kept_rounds

  kept_lost_turns = tx.keeps_rule(
    "an operator only changes the list of lost turns by claiming their own again",
    is_supervisor or clears_only_reclaimed_turns(before, after, tx.user_id),
  )
  proved require kept_lost_turns
}

fn changes_only_own_turns(before: State, after: State, user_id: Str, now: Moment) -> Bool {
  all_changed_days(before, after, (_, was, day) => {
    adds_only_own_turns(was, day, user_id, now) and adds_only_own_turns(day, was, user_id, now)
  })
}

fn adds_only_own_turns(smaller: Day, larger: Day, user_id: Str, now: Moment) -> Bool {
  larger.turns.all(turn => {
    smaller.turns.has(turn) or (turn.operator_id == user_id and larger.is_upcoming(turn, now))
  })
}

fn clears_only_reclaimed_turns(before: State, after: State, user_id: Str) -> Bool {
  all_changed_days(before, after, (_, was, day) => {
    day.taken_back.size <= was.taken_back.size
      and day.taken_back.all(lost => was.taken_back.has(lost))
      and was.taken_back.all(lost => {
        day.taken_back.has(lost) or (lost.operator_id == user_id and day.has_booking(lost))
      })
  })
}
