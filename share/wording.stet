// Phrases that the server's messages and the page have in common.
import time { Date }

pub fn month_and_day(date: Date) -> Text {
  "{time.month_names[date.month - 1].first_bytes(3)} {date.day}"
}

pub fn time_left(days_left: Int) -> Text {
  if days_left == 0 { "Last day" } else { "{days_left.with_noun("day", "days")} left" }
}
