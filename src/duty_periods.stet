// The days on which one person has light duty. A past day keeps what it had, since a turn can be
// entered late.
import time { Date }
import ../share/strain { Limits }

pub data Period { limits: Limits, since: Date, through: Date? }

// The latest period, and those that it replaced, oldest first.
pub data LightDuty { limits: Limits, since: Date, through: Date?, earlier: List<Period> = [] }

fn LightDuty.latest(self) -> Period { Period { limits: @limits, since: @since, through: @through } }

fn LightDuty.last_begun_by(self, date: Date) -> Period? {
  if @since <= date { @latest() } else { @earlier.last_where(it => it.since <= date) }
}

// The claims of `begun` and `ended` settle every answer between them.
pub fn limits_on(duty: LightDuty?, date: Date) -> Limits? {
  claim if duty is none { result is none }

  period = try duty?.last_begun_by(date)
  if date <= (period.through else date) { period.limits } else { none }
}

pub fn begun(was: LightDuty?, period: Period) -> LightDuty {
  claim every date: Date {
    if date < period.since {
      limits_on(result, date) == limits_on(was, date)
    } else if date <= (period.through else date) {
      limits_on(result, date) == period.limits
    } else {
      limits_on(result, date) is none
    }
  }

  Period { limits, since, through } = period
  replaced = was else return LightDuty { limits, since, through }
  var earlier = replaced.earlier.filter(it => it.since < since)
  if replaced.since < since { earlier.push(replaced.latest()) }
  LightDuty { limits, since, through, earlier }
}

// Returns none if no day before today had any.
pub fn ended(was: LightDuty?, today: Date) -> LightDuty? {
  claim every date: Date {
    limits_on(result, date) == if date < today { limits_on(was, date) } else { none }
  }

  yesterday = try today.plus_days(-1)
  latest = try was?.last_begun_by(yesterday)
  begun(was, Period { ..latest, through: min(latest.through else yesterday, yesterday) })
}
