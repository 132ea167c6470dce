// The daily limits of the line, and of someone on light duty.
part of state

// The rules ask this too, so they wouldn't notice a slip in it. Its claim and that of `set_limits`
// settle every answer between them, whatever limits have been set, and in whatever order.
pub fn State.limits_on(self, date: Date) -> Limits {
  claim if @limits.is_empty() { result == Limits { wrists: 20, shoulders: 20, back: 20 } }

  @limits.last_where(dated => dated.since <= date)?.limits
    else Limits { wrists: 20, shoulders: 20, back: 20 }
}

pub fn State.set_limits(edit self, since: Date, limits: Limits) {
  claim identical(self, State { ..old self, limits: @limits })
  claim every date: Date {
    @limits_on(date) == if date < since { (old self).limits_on(date) } else { limits }
  }

  @limits.retain(dated => dated.since < since)
  @limits.push(DatedLimits { since, limits })
}

pub fn lowered_by(usual: Limits, light_duty: LightDuty?, date: Date) -> Limits {
  claim result.wrists <= usual.wrists
    and result.shoulders <= usual.shoulders
    and result.back <= usual.back
  claim if duty_periods.limits_on(light_duty, date) is some(own) {
    result.wrists <= own.wrists and result.shoulders <= own.shoulders and result.back <= own.back
  }

  // It lowers them no further than that, and on no other day.
  claim if duty_periods.limits_on(light_duty, date) is some(own) {
    [usual.wrists, own.wrists].has(result.wrists)
      and [usual.shoulders, own.shoulders].has(result.shoulders)
      and [usual.back, own.back].has(result.back)
  } else {
    result == usual
  }

  lighter = duty_periods.limits_on(light_duty, date) else return usual
  Limits {
    wrists: min(usual.wrists, lighter.wrists),
    shoulders: min(usual.shoulders, lighter.shoulders),
    back: min(usual.back, lighter.back),
  }
}

// Other code only names this in claims, since main.stet limits who may read a light duty.
pub fn own_limits(db: State, operator_id: Str, date: Date) -> Limits {
  stored = db.light_duties.get(operator_id) else return db.limits_on(date)
  lowered_by(db.limits_on(date), stored.read(private_rows.read_as(operator_id)), date)
}

// ## Rules

fn limit_rules(before: State, after: State, edit tx: saved_state.Tx) {
  kept_limits =
    tx.keeps_rule("nobody is booked beyond a daily limit", books_within_limits(before, after))
  proved require kept_limits

  kept_fit = tx.keeps_rule(
    "a new limit leaves no upcoming turn over it",
    leaves_limits_alone(before, after) or upcoming_turns_fit(after, tx.now),
  )
  proved require kept_fit
}

// Strain that hasn't gone up is let through, since a limit may have been lowered below what someone
// has already worked.
fn books_within_limits(before: State, after: State) -> Bool {
  all_changed_days(before, after, (date, was, day) => {
    day.turns.all(turn => {
      limits = own_limits(after, turn.operator_id, date)
      BodyPart.all.all(body_part => {
        total = day.strain(turn.operator_id, body_part)
        total <= limits.on(body_part) or total <= was.strain(turn.operator_id, body_part)
      })
    })
  })
}

fn leaves_limits_alone(before: State, after: State) -> Bool {
  after.limits == before.limits
    and after.light_duties.all_changes(before.light_duties, (_, _, _) => false)
}

pub fn upcoming_turns_fit(db: State, now: Moment) -> Bool {
  db.unfinished_dates(now).all(date => day_fits(db, date, now))
}

pub fn day_fits(db: State, date: Date, now: Moment) -> Bool {
  day = db.days.get(date) else return true
  day.turns.all(turn => {
    not day.is_upcoming(turn, now)
      or day.is_within(turn.operator_id, own_limits(db, turn.operator_id, date))
  })
}
