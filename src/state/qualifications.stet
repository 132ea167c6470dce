// Who is qualified for a station, and until when.
part of state

// A qualification is a supervisor's sign-off, extended by the turns that were worked.
pub fn State.qualification(self, operator_id: Str, station_id: Str) -> Term? {
  claim (result is none) == (@sign_offs.get((operator_id, station_id)) is none)

  // It outlasts its sign-off only because of a turn of theirs at this station, marked as worked.
  claim if result is some(term) and @sign_offs.get((operator_id, station_id)) != term {
    any date: Date {
      @days.row(date) is some(day) and any turn in day.turns {
        turn.operator_id == operator_id
          and turn.slot.station_id == station_id
          and turn.status == :worked(term.through)
      }
    }
  }

  // It begins with its sign-off, and lasts at least as long.
  claim if @sign_offs.get((operator_id, station_id)) is some(signed) {
    result is some(term) and term.since == signed.since and term.through >= signed.through
  }

  // Every worked turn's renewal counts.
  claim if result is some(term) and @keeps_renewals_in_order(operator_id, station_id) {
    every date: Date {
      every renewed: Date {
        if @days.row(date) is some(day)
            and has_renewal(day.turns, operator_id, station_id, renewed) {
          term.through >= renewed
        }
      }
    }
  }

  sign_off = try @sign_offs.get((operator_id, station_id))
  furthest =
    @days.all_by(it => it.renewals).under((operator_id, station_id)).reversed().limit(1).keys()
  worked_on = furthest.first() else return sign_off
  through =
    @days.read(worked_on, day => day.renewed_through(operator_id, station_id, sign_off.through))
  Term { since: sign_off.since, through: through else sign_off.through }
}

pub fn State.latest_sign_off(self, operator_id: Str, station_id: Str) -> Term? {
  ids = (operator_id, station_id)
  if @sign_offs.has(ids) { @sign_offs.get(ids) } else { @withdrawn.get(ids) }
}

// What marking this turn as worked would renew its operator through.
pub fn State.renewal_for(self, turn: Turn, date: Date) -> Date? {
  if not @is_qualified(turn.operator_id, turn.slot.station_id, date) { return none }
  station = try @stations.get(turn.slot.station_id)
  date.plus_days(station.lapse_days)
}

pub fn State.is_qualified(self, operator_id: Str, station_id: Str, date: Date) -> Bool {
  claim result == is_covered(self, operator_id, station_id, date)

  term = @qualification(operator_id, station_id) else return false
  if date <= term.through { return term.covers(date) }

  // A no costs someone a turn or a renewal, and is rare, so it doesn't rest on the index's order.
  term.since <= date and @is_renewed_through(operator_id, station_id, date)
}

// Whether a worked turn's renewal lasts through that date, whatever became of the sign-off.
pub fn State.is_renewed_through(self, operator_id: Str, station_id: Str, date: Date) -> Bool {
  claim result == is_renewed(self, operator_id, station_id, date)

  worked = @days.all_by(it => it.renewals).under((operator_id, station_id)).keys()
  prove every worked_on: Date {
    every through: Date {
      if @days.row(worked_on) is some(day)
          and has_renewal(day.turns, operator_id, station_id, through) {
        @is_indexed(worked_on, operator_id, station_id, through) and worked.has(worked_on)
      }
    }
  }

  worked.any(worked_on => @day_renews(worked_on, operator_id, station_id, date))
}

fn State.day_renews(self, worked_on: Date, operator_id: Str, station_id: Str, date: Date) -> Bool {
  claim if result { is_renewed(self, operator_id, station_id, date) }
  claim every through: Date {
    if date <= through
        and @days.row(worked_on) is some(day)
        and has_renewal(day.turns, operator_id, station_id, through) {
      result
    }
  }

  found = @days.read(worked_on, day => day.turns.any(turn => {
    turn.operator_id == operator_id
      and turn.slot.station_id == station_id
      and turn.renews_through() is some(through)
      and date <= through
  }))

  found == true
}
