// When people are away, and when the line runs. Nothing here knows about accounts, the store or the
// clock.
import json { Json }
import time { Date }

// Rounds are numbered from 1 here, as people type them.
pub type RoundNumber = Int where 1 <= it, "Rounds are numbered from 1."

// Both ends are included. An end that has no round takes its whole day, whatever rounds that has.
pub data Span {
  first_day: Date,
  first_round: RoundNumber? = none,
  last_day: Date,
  last_round: RoundNumber? = none,
}

pub data Absence { key id: Text, span: Span }

// No reason is kept, so the whole crew may see all of it.
pub Span is Json
pub Absence is Json

pub fn Span.touches(self, date: Date) -> Bool { @first_day <= date <= @last_day }

// `round` counts from 0, as a slot's does.
pub fn Span.covers(self, date: Date, round: Size) -> Bool {
  claim result
    == (@touches(date)
      and (if date == @first_day and @first_round is some(first) { first <= round + 1 })
      and (if date == @last_day and @last_round is some(last) { round + 1 <= last }))

  has_begun = @first_day < date or (@first_day == date and (@first_round else 1) <= round + 1)
  has_ended =
    @last_day < date or (@last_day == date and @last_round is some(last) and last <= round)
  has_begun and not has_ended
}

pub fn Span.is_backward(self) -> Bool {
  if @first_day != @last_day { return @last_day < @first_day }
  @first_round is some(first) and @last_round is some(last) and last < first
}

pub table Weekday | label: Str {
  monday          | "Monday"
  tuesday         | "Tuesday"
  wednesday       | "Wednesday"
  thursday        | "Thursday"
  friday          | "Friday"
  saturday        | "Saturday"
  sunday          | "Sunday"
}

pub fn weekday_of(date: Date) -> Weekday { Weekday.all[date.weekday() - 1] }

pub type Weekdays = List<Weekday> where not it.is_empty(), "Choose at least one day."

pub type Opening = open | closed

// Why someone can't be at work in a round.
pub type RuledOut = line_closed | away

pub fn ruled_out(is_line_open: Bool, absences: [Absence], date: Date, round: Size) -> RuledOut? {
  if not is_line_open { return :line_closed }
  if absences.any(it => it.span.covers(date, round)) { :away } else { none }
}

const max_days_back = 7
const max_days_ahead = 365

// Returns why a date can't be newly entered, or none if it can.
pub fn date_refusal(date: Date, today: Date) -> Text? {
  if -max_days_back <= time.days_between(today, date) <= max_days_ahead { return none }
  "Choose a day from {max_days_back} days back to {max_days_ahead} days ahead."
}
