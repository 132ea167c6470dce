// How long a qualification lasts.
import time { Date }

// A qualification is about to lapse once it has this many days left.
const warning_days = 7

// The days on which someone may work a station, with both ends included.
pub data Term { since: Date, through: Date }

pub fn Term.covers(self, date: Date) -> Bool { @since <= date <= @through }

// `days_left` is 0 on a qualification's last day.
pub type Standing = current(days_left: Int) | lapsing(days_left: Int) | lapsed

pub fn Term.standing(self, date: Date) -> Standing {
  days_left = time.days_between(date, @through)
  if days_left < 0 {
    :lapsed
  } else if days_left <= warning_days {
    :lapsing(days_left)
  } else {
    :current(days_left)
  }
}

// Returns the days that are left, but only if it's about to lapse.
pub fn Term.lapses_in(self, date: Date) -> Int? {
  if @standing(date) is :lapsing(days_left) { days_left } else { none }
}
