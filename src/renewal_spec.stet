// What claims say about renewals and qualifications, straight from the saved rows. None of this
// runs, and it shares no helper with the code that it judges.
part of state

// Whether a turn of this day is marked as worked, and renews that person there through that date.
pub spec fn has_renewal(turns: [Turn], operator_id: Str, station_id: Str, through: Date) -> Bool {
  any turn in turns {
    turn.operator_id == operator_id
      and turn.slot.station_id == station_id
      and turn.status == :worked(through)
  }
}

// The store walks an index in the order of its keys, so the last entry has the furthest renewal.
// The prover doesn't know that of this index, so a claim has to suppose it, and state.tests tries
// it.
spec fn State.keeps_renewals_in_order(self, operator_id: Str, station_id: Str) -> Bool {
  last = @days.all_by(it => it.renewals).under((operator_id, station_id)).reversed().limit(1).keys()
  every date: Date {
    every through: Date {
      if @is_indexed(date, operator_id, station_id, through) {
        last.first() is some(found) and any furthest: Date {
          through <= furthest and @is_indexed(found, operator_id, station_id, furthest)
        }
      }
    }
  }
}

spec fn State.is_indexed(
  self,
  date: Date,
  operator_id: Str,
  station_id: Str,
  through: Date,
) -> Bool {
  @days.rows_with(it => it.renewals, (operator_id, station_id, through)).get(date) is not none
}
