// How long a qualification lasts.
import time { Date }

// A qualification is about to lapse once its last chance is this many days off.
const warning_days = 7

// The days on which someone may work a station, with both ends included.
pub data Term { since: Date, through: Date }

pub fn Term.covers(self, date: Date) -> Bool { @since <= date <= @through }

// `days_left` counts to the last chance, and is 0 on that day. With no chance left, it's still good
// through its last day, but its holder won't be at work again by then.
pub type Standing = current(days_left: Int) | lapsing(days_left: Int) | no_chance_left | lapsed

pub fn Term.standing(self, last_chance: Date?, date: Date) -> Standing {
  if date > @through { return :lapsed }

  days_left = time.days_between(date, last_chance else return :no_chance_left)
  if days_left < 0 {
    :no_chance_left
  } else if days_left <= warning_days {
    :lapsing(days_left)
  } else {
    :current(days_left)
  }
}

// Returns the days that are left, but only if it's about to lapse.
pub fn lapses_in(last_chance: Date, date: Date) -> Int? {
  days_left = time.days_between(date, last_chance)
  if 0 <= days_left <= warning_days { days_left } else { none }
}
