// The daily limits of the line, and of someone on light duty.
part of state

// The rules ask this too, so they wouldn't notice a slip in it. Its claim and that of `set_limits`
// settle every answer between them, whatever limits have been set, and in whatever order.
pub fn State.limits_on(self, date: Date) -> Limits {
  claim if @limits.is_empty() { result == Limits { wrists: 20, shoulders: 20, back: 20 } }

  @limits.last_where(dated => dated.since <= date)?.limits
    else Limits { wrists: 20, shoulders: 20, back: 20 }
}

pub fn State.set_limits(edit self, since: Date, limits: Limits) {
  claim identical(self, State { ..old self, limits: @limits })
  claim every date: Date {
    @limits_on(date) == if date < since { (old self).limits_on(date) } else { limits }
  }

  @limits.retain(dated => dated.since < since)
  @limits.push(DatedLimits { since, limits })
}

pub fn lowered_by(usual: Limits, light_duty: LightDuty?, date: Date) -> Limits {
  claim result.wrists <= usual.wrists
    and result.shoulders <= usual.shoulders
    and result.back <= usual.back
  claim if duty_periods.limits_on(light_duty, date) is some(own) {
    result.wrists <= own.wrists and result.shoulders <= own.shoulders and result.back <= own.back
  }

  // It lowers them no further than that, and on no other day.
  claim if duty_periods.limits_on(light_duty, date) is some(own) {
    [usual.wrists, own.wrists].has(result.wrists)
      and [usual.shoulders, own.shoulders].has(result.shoulders)
      and [usual.back, own.back].has(result.back)
  } else {
    result == usual
  }

  lighter = duty_periods.limits_on(light_duty, date) else return usual
  Limits {
    wrists: min(usual.wrists, lighter.wrists),
    shoulders: min(usual.shoulders, lighter.shoulders),
    back: min(usual.back, lighter.back),
  }
}
