// What claims say about renewals and qualifications, straight from the saved rows. None of this
// runs, and none of it asks `qualification` or `is_qualified`, which it judges.
part of state

// Whether a turn of this day is marked as worked, and renews that person there through that date.
pub spec fn has_renewal(turns: [Turn], operator_id: Str, station_id: Str, through: Date) -> Bool {
  any turn in turns {
    turn.operator_id == operator_id
      and turn.slot.station_id == station_id
      and turn.status == :worked(through)
  }
}

// The person was signed off by that date, and the sign-off or a worked turn lasts through it.
pub spec fn is_covered(db: State, operator_id: Str, station_id: Str, date: Date) -> Bool {
  signed = db.sign_offs.row((operator_id, station_id)) else return false
  signed.since <= date and (date <= signed.through or is_renewed(db, operator_id, station_id, date))
}

pub spec fn is_renewed(db: State, operator_id: Str, station_id: Str, date: Date) -> Bool {
  any worked_on: Date {
    db.days.row(worked_on) is some(day) and any through: Date {
      date <= through and has_renewal(day.turns, operator_id, station_id, through)
    }
  }
}

pub spec fn upcoming_turns_are_covered(db: State, now: Moment) -> Bool {
  every date in db.unfinished_dates(now) {
    if db.days.row(date) is some(day) { day_is_covered(db, date, day, now) }
  }
}

pub spec fn day_is_covered(db: State, date: Date, day: Day, now: Moment) -> Bool {
  every turn in day.turns {
    if day.is_upcoming(turn, now) { is_covered(db, turn.operator_id, turn.slot.station_id, date) }
  }
}

// The store walks an index in the order of its keys, so the last entry has the furthest renewal.
// The prover doesn't know that of this index, so a claim has to suppose it, and state.tests tries
// it.
pub spec fn State.keeps_renewals_in_order(self, operator_id: Str, station_id: Str) -> Bool {
  last = @days.all_by(it => it.renewals).under((operator_id, station_id)).reversed().limit(1).keys()
  every date: Date {
    every through: Date {
      if @is_indexed(date, operator_id, station_id, through) {
        last.first() is some(found) and any furthest: Date {
          through <= furthest and @is_indexed(found, operator_id, station_id, furthest)
        }
      }
    }
  }
}

spec fn State.is_indexed(
  self,
  date: Date,
  operator_id: Str,
  station_id: Str,
  through: Date,
) -> Bool {
  @days.rows_with(it => it.renewals, (operator_id, station_id, through)).get(date) is not none
}
