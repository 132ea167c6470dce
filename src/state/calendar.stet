// Each day's rounds, and which day is today.
part of state

pub fn State.day(self, date: Date) -> Day {
  @days.get(date) else Day { rounds: @schedule.rounds_on(date) }
}

// This saves copying the day, or working out its times.
pub fn State.round_count(self, date: Date) -> Size {
  @days.read(date, day => day.rounds.size) else @schedule.rounds.size
}

// The saved days that may still have a round to come. A night shift in the last time zone ends two
// days later by UTC.
pub fn State.unfinished_dates(self, now: Moment) -> List<Date> {
  @days.all().from(schedule.days_after(time.date(now), -2)).keys()
}

// The working day. A saved day has rounds of its own, so it can be behind a new schedule's day or
// ahead of it. This goes by rounds and not by turns, so removing a turn doesn't change it. Days
// that are `rescheduled` are about to get the schedule's rounds, and already go by those.
pub fn State.today(self, now: Moment, rescheduled: [Date] = []) -> Date {
  scheduled = @schedule.today(now)
  kept = @unfinished_dates(now).filter(date => not rescheduled.has(date))
  if kept.first_where(date => date < scheduled and not @is_over(date, kept, now)) is some(behind) {
    return behind
  }

  // A later day's first round may have started. But no shift is passed before it's over, since new
  // limits wouldn't reach it.
  ahead = kept.last_where(date => @days.read(date, day => day.has_started(0, now)) == true)
  var today = scheduled
  while today < (ahead else today) and @is_over(today, kept, now) {
    today = schedule.days_after(today, 1)
  }

  today
}

fn State.is_over(self, date: Date, kept: [Date], now: Moment) -> Bool {
  own_rounds = if kept.has(date) { @days.read(date, day => copy day.rounds) } else { none }
  (own_rounds else @schedule.rounds_on(date)).all(round => round.ends <= now)
}

// ## Rules

fn calendar_rules(before: State, after: State, edit tx: saved_state.Tx) {
  kept_times = tx.keeps_rule(
    "only a new schedule changes a day's rounds",
    after.schedule != before.schedule or leaves_rounds_alone(before, after),
  )
  proved require kept_times

  // This rests on the time zones, so it's checked and not proved.
  tx.guard_rule(
    "only a new schedule takes today back, and never from a day whose work has begun",
    keeps_today(before, after, tx.now),
  )
}

// The first claim of a day saves it, with the line's rounds.
fn leaves_rounds_alone(before: State, after: State) -> Bool {
  after.days.all_changes(before.days, (date, was, day) => {
    day is some(saved) and saved.rounds == (was?.rounds else before.schedule.rounds_on(date))
  })
}

fn keeps_today(before: State, after: State, now: Moment) -> Bool {
  was_today = before.today(now)
  was_today <= after.today(now)
    or (after.schedule != before.schedule and not before.day(was_today).has_started_turn(now))
}
