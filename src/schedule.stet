// When the rounds of a working day are, by the factory's own clock.
import json { Json }
import time { Date, TimeOfDay }
import tzdata
import zone

pub const max_rounds = 12

// A longer round is nearly always a.m. typed for p.m., which would pass for a night shift.
const max_round_hours = 8

// A round's times, as the clock on the wall shows them.
pub data Hours { starts: TimeOfDay, ends: TimeOfDay }

// A round of one particular day.
pub data Round { hours: Hours, starts: Moment, ends: Moment }

pub type Phase = upcoming | under_way | over

// Whether two shifts, breaks and all, share any time from now on.
pub fn will_overlap(shift: [Round], other: [Round], now: Moment) -> Bool {
  both_started = max(shift[0].starts, other[0].starts)
  one_ended = min(shift[shift.size - 1].ends, other[other.size - 1].ends)
  max(both_started, now) < one_ended
}

// A shift may run past midnight. All its rounds belong to the day on which it began.
pub data Schedule { time_zone: Text, rounds: List<Hours> }

pub Hours is Json
pub Schedule is Json

pub fn usual_schedule() -> Schedule {
  Schedule {
    time_zone: "UTC",
    rounds: [
      hours("07:00", "09:00"), hours("09:15", "11:15"), hours("11:45", "13:45"),
      hours("14:00", "16:00"),
    ],
  }
}

pub fn hours(starts: Literal, ends: Literal) -> Hours {
  Hours {
    starts: TimeOfDay.parse(starts) else panic("that isn't a time"),
    ends: TimeOfDay.parse(ends) else panic("that isn't a time"),
  }
}

// Returns what's wrong with a schedule, in words for whoever typed it.
pub fn Schedule.problem(self) -> Text? {
  if tzdata.load(@time_zone) is none { return "Choose a time zone from the list." }
  if not (1 <= @rounds.size <= max_rounds) { return "A day has from 1 to {max_rounds} rounds." }

  var previous_end = 0s
  for index, round in @rounds {
    (starts, ends) = (@time_into_shift(round.starts), @time_into_shift(round.ends))
    if starts < previous_end {
      return "Round {index + 1} starts before round {index} has ended."
    }

    if ends <= starts or ends - starts > 1h * max_round_hours {
      return "Round {index + 1} has to end after it starts, and within {max_round_hours} hours."
    }

    previous_end = ends
  }

  none
}

fn Schedule.time_into_shift(self, clock_time: TimeOfDay) -> Duration {
  since_start = clock_time.ms_since_midnight() - @rounds[0].starts.ms_since_midnight()
  Duration.from_ms(since_start.floor_mod(24h.ms()))
}

pub fn Schedule.rounds_on(self, date: Date) -> List<Round> {
  local = @local_zone()
  @rounds.map(round => Round {
    hours: round,
    starts: @moment_at(local, date, round.starts),
    ends: @moment_at(local, date, round.ends),
  })
}

// When the clocks first reach that time, which keeps a day's times in order even if they jump.
fn Schedule.moment_at(self, local: zone.Zone, date: Date, clock_time: TimeOfDay) -> Moment {
  calendar_date = if clock_time < @rounds[0].starts { days_after(date, 1) } else { date }
  match local.to_moment(zone.LocalTime { date: calendar_date, time: clock_time }) {
    :unique(moment) | :ambiguous(moment, _) => moment
    :skipped(before_jump, _) => local.next_change(before_jump) else panic("a jump skipped it")
  }
}

// It's still yesterday until a night shift has ended. This knows nothing of a day that has kept
// older rounds, so ask `State.today`.
pub fn Schedule.today(self, now: Moment) -> Date {
  date = @local_zone().to_local(now).date
  yesterday = days_after(date, -1)
  if @rounds_on(yesterday).any(round => now < round.ends) { yesterday } else { date }
}

fn Schedule.local_zone(self) -> zone.Zone {
  tzdata.load(@time_zone) else panic("a schedule is checked before it's saved")
}

// Past either end of the calendar, which only a made-up address reaches, the date stays as it is.
pub fn days_after(date: Date, days: Int) -> Date { date.plus_days(days) else date }
