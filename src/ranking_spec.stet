// Who ought to be listed for a turn. None of this runs, and none of it asks obstacles.stet.
part of ranking

spec fn could_take(day: Day, round: Size, station: RatedStation, operator: Operator) -> Bool {
  turn = turn_for(round, station, operator)
  operator.qualifications.get(station.id) is some(term)
    and term.since <= operator.date <= term.through
    and operator.is_line_open
    and (every span in operator.absences { not span.covers(operator.date, round) })
    and fits_by_hand(day.turns + [turn], operator.id, operator.limits)
    and every other in day.turns { go_together(other, turn) }
}

spec fn turn_for(round: Size, station: RatedStation, operator: Operator) -> Turn {
  Turn {
    slot: Slot { round, station_id: station.id },
    operator_id: operator.id,
    ratings: station.ratings,
  }
}

spec fn offers(
  listed: Candidate,
  day: Day,
  round: Size,
  station: RatedStation,
  operator: Operator,
) -> Bool {
  term = operator.qualifications.get(station.id) else return false
  days_left = time.days_between(operator.date, term.through)
  needs_no_turn = operator.nothing_to_save.has(station.id) or any turn in day.turns {
    turn.operator_id == operator.id and turn.slot.station_id == station.id
  }

  listed.turn == turn_for(round, station, operator)
    and if 0 <= days_left <= 7 and not needs_no_turn {
      listed.lapses_in == days_left
    } else {
      listed.lapses_in is none
    }
}
