// Dates and other plain values, written briefly.
import time { Date, TimeOfDay }
import ../../share/strain { Limit, Limits, Rating, Ratings }
import ../attendance { Span, Weekday }
import ../day { Slot, Turn }
import ../light_duty { Restriction }
import ../schedule { days_after }
import ../state { StationName }
import ../stations { Details }
import ../turns { Booking }

// Scenes start on Monday, March 1, 2027.
pub fn march(day: Int) -> Date { Date.of(2027, 3, day) else panic("March has no such day") }

pub fn utc(day: Int, clock_time: Str) -> Moment {
  march(day).at(TimeOfDay.parse(clock_time) else panic("that isn't a time"))
}

// Days count from March 1, so April 4 is day 35.
pub fn days(first: Int, last: Int) -> Span {
  Span { first_day: days_after(march(1), first - 1), last_day: days_after(march(1), last - 1) }
}

pub const monday_to_friday: List<Weekday> = [:monday, :tuesday, :wednesday, :thursday, :friday]

pub fn rated(name: StationName, wrists: Rating, shoulders: Rating, back: Rating) -> Details {
  Details { name, ratings: Ratings { wrists, shoulders, back } }
}

// Light duty that lowers only the limit for wrists, and has no last day.
pub fn wrists_up_to(wrists: Limit) -> Restriction {
  Restriction { limits: Limits { wrists, shoulders: 20, back: 20 } }
}

// Tests number the rounds from 1, as the page does.
pub fn slot(round_number: Int, station_id: Str) -> Slot {
  Slot { round: round_number - 1, station_id }
}

pub fn booking(
  day: Int,
  round_number: Int,
  station_id: Str,
  operator_id: Str,
  is_worked: Bool = false,
) -> Booking {
  Booking { date: march(day), slot: slot(round_number, station_id), operator_id, is_worked }
}

// Unlike `slot`, this counts rounds from 0.
pub fn turn(
  operator_id: Str,
  round: Size,
  station_id: Str,
  wrists: Rating = 1,
  shoulders: Rating = 1,
  back: Rating = 1,
) -> Turn {
  Turn {
    slot: Slot { round, station_id },
    operator_id,
    ratings: Ratings { wrists, shoulders, back },
  }
}
