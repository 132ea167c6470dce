// Who is qualified for a station, and until when.
part of state

// A qualification is a supervisor's sign-off, extended by the turns that were worked.
pub fn State.qualification(self, operator_id: Str, station_id: Str) -> Term? {
  claim (result is none) == (@sign_offs.get((operator_id, station_id)) is none)

  // It outlasts its sign-off only because of a turn of theirs at this station, marked as worked.
  claim if result is some(term) and @sign_offs.get((operator_id, station_id)) != term {
    any date: Date {
      @days.row(date) is some(day) and any turn in day.turns {
        turn.operator_id == operator_id
          and turn.slot.station_id == station_id
          and turn.status == :worked(term.through)
      }
    }
  }

  // It begins with its sign-off, and lasts at least as long.
  claim if @sign_offs.get((operator_id, station_id)) is some(signed) {
    result is some(term) and term.since == signed.since and term.through >= signed.through
  }

  // Every worked turn's renewal counts.
  claim if result is some(term) and @keeps_renewals_in_order(operator_id, station_id) {
    every date: Date {
      every renewed: Date {
        if @days.row(date) is some(day)
            and has_renewal(day.turns, operator_id, station_id, renewed) {
          term.through >= renewed
        }
      }
    }
  }

  sign_off = try @sign_offs.get((operator_id, station_id))
  furthest =
    @days.all_by(it => it.renewals).under((operator_id, station_id)).reversed().limit(1).keys()
  worked_on = furthest.first() else return sign_off
  through =
    @days.read(worked_on, day => day.renewed_through(operator_id, station_id, sign_off.through))
  Term { since: sign_off.since, through: through else sign_off.through }
}

pub fn State.latest_sign_off(self, operator_id: Str, station_id: Str) -> Term? {
  ids = (operator_id, station_id)
  if @sign_offs.has(ids) { @sign_offs.get(ids) } else { @withdrawn.get(ids) }
}

// What marking this turn as worked would renew its operator through.
pub fn State.renewal_for(self, turn: Turn, date: Date) -> Date? {
  if not @is_qualified(turn.operator_id, turn.slot.station_id, date) { return none }
  station = try @stations.get(turn.slot.station_id)
  date.plus_days(station.lapse_days)
}

pub fn State.is_qualified(self, operator_id: Str, station_id: Str, date: Date) -> Bool {
  claim result == is_covered(self, operator_id, station_id, date)

  term = @qualification(operator_id, station_id) else return false
  if date <= term.through { return term.covers(date) }

  // A no costs someone a turn or a renewal, and is rare, so it doesn't rest on the index's order.
  term.since <= date and @is_renewed_through(operator_id, station_id, date)
}

// Whether a worked turn's renewal lasts through that date, whatever became of the sign-off.
pub fn State.is_renewed_through(self, operator_id: Str, station_id: Str, date: Date) -> Bool {
  claim result == is_renewed(self, operator_id, station_id, date)

  worked = @days.all_by(it => it.renewals).under((operator_id, station_id)).keys()
  prove every worked_on: Date {
    every through: Date {
      if @days.row(worked_on) is some(day)
          and has_renewal(day.turns, operator_id, station_id, through) {
        @is_indexed(worked_on, operator_id, station_id, through) and worked.has(worked_on)
      }
    }
  }

  worked.any(worked_on => @day_renews(worked_on, operator_id, station_id, date))
}

fn State.day_renews(self, worked_on: Date, operator_id: Str, station_id: Str, date: Date) -> Bool {
  claim if result { is_renewed(self, operator_id, station_id, date) }
  claim every through: Date {
    if date <= through
        and @days.row(worked_on) is some(day)
        and has_renewal(day.turns, operator_id, station_id, through) {
      result
    }
  }

  found = @days.read(worked_on, day => day.turns.any(turn => {
    turn.operator_id == operator_id
      and turn.slot.station_id == station_id
      and turn.renews_through() is some(through)
      and date <= through
  }))

  found == true
}

// ## Rules

fn qualification_rules(
  before: State,
  after: State,
  edit tx: saved_state.Tx,
  takes_none_away: Bool,
) {
  kept_qualified =
    tx.keeps_rule("only a qualified person is booked", books_only_qualified(before, after))
  proved require kept_qualified

  kept_still_qualified = tx.keeps_rule(
    "no upcoming turn outlives its qualification",
    takes_none_away or upcoming_turns_are_qualified(after, tx.now),
  )
  proved require kept_still_qualified

  kept_marks = tx.keeps_rule(
    "a turn is marked only once it has started, and renews for its station's period",
    marks_are_earned(before, after, tx.now),
  )
  proved require kept_marks

  // This rests on the order of an index (qualifications_spec.stet), so it's checked and not
  // proved.
  tx.guard_rule("a mark's renewal takes effect", renewals_take_effect(before, after))

  kept_sign_offs = tx.keeps_rule(
    "a sign-off doesn't renew a current qualification",
    replaces_only_lapsed_sign_offs(before, after, tx.now),
  )
  proved require kept_sign_offs

  kept_last_days = tx.keeps_rule(
    "a sign-off is remembered and isn't lengthened until it lapses, even if it's withdrawn",
    lengthens_only_lapsed_sign_offs(before, after, tx.now),
  )
  proved require kept_last_days
}

fn books_only_qualified(before: State, after: State) -> Bool {
  all_changed_days(before, after, (date, was, day) => {
    day.turns.all(
      turn => was.has_booking(turn)
        or before.is_qualified(turn.operator_id, turn.slot.station_id, date)
    )
  })
}

// No sign-off is edited or withdrawn, and no mark is taken back.
fn takes_no_qualification_away(before: State, after: State) -> Bool {
  after.sign_offs.all_old_rows(before.sign_offs, _ => false)
    and all_changed_days(before, after, (_, was, day) => {
      was.turns.all(turn => not turn.is_worked() or day.turns.has(turn))
    })
}

fn upcoming_turns_are_qualified(db: State, now: Moment) -> Bool {
  db.unfinished_dates(now).all(date => {
    day = db.day(date)
    day.turns.all(turn => {
      not day.is_upcoming(turn, now)
        or db.is_qualified(turn.operator_id, turn.slot.station_id, date)
    })
  })
}

fn marks_are_earned(before: State, after: State, now: Moment) -> Bool {
  all_changed_days(before, after, (date, was, day) => {
    day.turns.all(turn => {
      if not turn.is_worked() or was.turns.has(turn) { return true }
      day.has_started(turn.slot.round, now) and renews_for_period(before, turn, date)
    })
  })
}

// This counts the days for itself, so that a slip in `renewal_for` can't change the rule too.
fn renews_for_period(db: State, turn: Turn, date: Date) -> Bool {
  period =
    db.stations.get(turn.slot.station_id)?.lapse_days else return turn.status == :worked(none)
  if not db.is_qualified(turn.operator_id, turn.slot.station_id, date)
      or time.days_between(date, end_of_calendar) < period {
    return turn.status == :worked(none)
  }

  turn.status is :worked(some(through)) and time.days_between(date, through) == period
}

const end_of_calendar = Date { year: 9999, month: 12, day: 31 }

fn renewals_take_effect(before: State, after: State) -> Bool {
  all_changed_days(before, after, (_, was, day) => {
    day.turns.all(turn => {
      :worked(some(through)) = turn.status else return true
      was.turns.has(turn)
        or after.qualification(turn.operator_id, turn.slot.station_id)?.covers(through) == true
    })
  })
}

fn replaces_only_lapsed_sign_offs(before: State, after: State, now: Moment) -> Bool {
  after.sign_offs.all_changes(before.sign_offs, (ids, _, sign_off) => {
    held = before.qualification(ids.0, ids.1) else return true
    sign_off is none or held.through < before.today(now)
  })
}

fn lengthens_only_lapsed_sign_offs(before: State, after: State, now: Moment) -> Bool {
  after.sign_offs.all_changes(
    before.sign_offs,
    (ids, _, _) => adds_no_time(before, after, ids, now),
  )
    and after.withdrawn.all_changes(
      before.withdrawn,
      (ids, _, _) => adds_no_time(before, after, ids, now),
    )
}

fn adds_no_time(before: State, after: State, ids: (Text, Text), now: Moment) -> Bool {
  was = before.latest_sign_off(ids.0, ids.1) else return true
  today = before.today(now)
  has_lapsed = was.through < today and not before.is_renewed_through(ids.0, ids.1, today)
  has_lapsed or (after.latest_sign_off(ids.0, ids.1) is some(kept) and kept.through <= was.through)
}
