// Who may see and do what. Exports ask these functions, and don't test the user themselves. One
// that's only for supervisors takes `Staff`.
import time { Date }
import server/backend { Staff, User }
import server/private_rows
import ../share/strain { Limits }
import ./day { Day, Slot, Turn }
import ./duty_periods { LightDuty }
import ./roles { Role }
import ./state { State }

pub fn is_supervisor(user: User) -> Bool { user.role >= Role.supervisor.rank() }

pub fn as_user(staff: Staff) -> User {
  claim is_supervisor(result)

  user = User.of_staff(staff)
  if not is_supervisor(user) { panic("only a supervisor is staff") }
  user
}

pub const max_days_ahead = 14
const max_days_back = 7

// Returns why `user` may not book a round, or none if they may. The board asks these functions too,
// so it offers only what the server would allow. A supervisor may book a round that has started, to
// record who stood in.
pub fn booking_refusal(user: User, days_ahead: Int, has_started: Bool) -> Text? {
  if days_ahead > max_days_ahead { return "Turns open {max_days_ahead} days ahead." }
  if has_started and not is_supervisor(user) {
    return "That round has started. Ask your supervisor."
  }

  if days_ahead < -max_days_back {
    return "Turns can be entered up to {max_days_back} days late."
  }

  none
}

pub fn may_plan(user: User, days_ahead: Int) -> Bool {
  is_supervisor(user) and days_ahead <= max_days_ahead
}

pub fn release_refusal(user: User, day: Day, turn: Turn, now: Moment) -> Text? {
  if turn.is_worked() { return "That turn has been marked as worked." }
  if is_supervisor(user) { return none }
  if turn.operator_id != user.id { return "That isn't your turn." }
  if day.has_started(turn.slot.round, now) { return "That round has started. Ask your supervisor." }
  none
}

// Returns why `user` may not see who could cover `holder_id`'s turn, or none if they may. A list
// that's open shows this in place of the names, so it says what has become of the turn.
pub fn cover_refusal(user: User, day: Day, slot: Slot, holder_id: Str, now: Moment) -> Text? {
  is_own = holder_id == user.id
  if not is_own and not is_supervisor(user) { return "That isn't your turn." }

  lost = if is_own { "is no longer yours. It " } else { "" }
  turn = day.turn_at(slot) else return "This turn {lost}has been reopened."
  if turn.operator_id != holder_id { return "This turn {lost}has changed hands." }
  if day.is_upcoming(turn, now) { none } else { "This turn has started." }
}

// Returns none if there's none, and also if `user` may not know.
pub fn light_duty(db: State, user: User, operator_id: Str) -> LightDuty? {
  claim if result is not none {
    user.id == operator_id or user.role >= Role.supervisor.rank()
  }

  if user.id != operator_id and not is_supervisor(user) { return none }
  stored = try db.light_duties.get(operator_id)
  copy try stored.read(private_rows.read_as(operator_id))
}

// Someone's limits, as far as `user` may know. Whoever may book a person knows their real ones.
pub fn limits(db: State, user: User, operator_id: Str, date: Date) -> Limits {
  claim if user.id == operator_id or is_supervisor(user) {
    identical(result, state.own_limits(db, operator_id, date))
  } else {
    identical(result, db.limits_on(date))
  }

  state.lowered_by(db.limits_on(date), light_duty(db, user, operator_id), date)
}
