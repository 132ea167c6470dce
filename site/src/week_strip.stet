// Links to the days of one week, each with how full it is.
import icons { Icon }
import locale
import time { Date }
import ../../src/board { Coverage }

pub view WeekStrip(week: [Coverage], chosen: Date, today: Date) {
  <nav class="week" aria-label="Days">
    <a
      class="button ghost icon"
      href="/?date={chosen.plus_days(-7) else chosen}"
      aria-label="Previous week"
    >
      <Icon name={icons.chevron_left}/>
    </a>
    for day in week {
      <a
        class="day"
        class.closed={day.is_closed}
        href="/?date={day.date}"
        aria-current={if day.date == chosen { "date" }}
      >
        <span>
          if day.date == today { "Today" } else { {locale.date(day.date, :short_weekday)} }
        </span>
        <b>"{day.date.day}"</b>
        if day.is_closed {
          <small>"Closed"</small>
        } else {
          <small>"{day.filled}/{day.turns}"</small>
          <span class="fill"><i style.width="{day.filled * 100 / max(day.turns, 1)}%"></i></span>
        }
      </a>
    }
    <a
      class="button ghost icon"
      href="/?date={chosen.plus_days(7) else chosen}"
      aria-label="Next week"
    >
      <Icon name={icons.chevron_right}/>
    </a>
  </nav>
}
