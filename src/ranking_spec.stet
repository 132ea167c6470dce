// Who ought to be listed for a turn. None of this runs, and none of it asks obstacles.stet.
part of ranking

spec fn could_take(day: Day, round: Size, station: RatedStation, operator: Operator) -> Bool {
  turn = turn_for(round, station, operator)
  operator.qualifications.get(station.id) is some(term)
    and term.since <= operator.date <= term.through
    and is_at_work(operator, round)
    and fits_by_hand(day.turns + [turn], operator.id, operator.limits)
    and every other in day.turns { go_together(other, turn) }
}

spec fn turn_for(round: Size, station: RatedStation, operator: Operator) -> Turn {
  Turn {
    slot: Slot { round, station_id: station.id },
    operator_id: operator.id,
    ratings: station.ratings,
  }
}

spec fn offers(
  listed: Candidate,
  day: Day,
  round: Size,
  station: RatedStation,
  operator: Operator,
) -> Bool {
  has_a_turn = any turn in day.turns {
    turn.operator_id == operator.id
      and turn.slot.station_id == station.id
      and is_at_work(operator, turn.slot.round)
  }

  listed.turn == turn_for(round, station, operator)
    and if operator.last_chances.get(station.id) is some(last_chance)
        and 0 <= time.days_between(operator.date, last_chance) <= 7
        and not has_a_turn {
          listed.lapses_in == time.days_between(operator.date, last_chance)
        } else {
          listed.lapses_in is none
        }
}

spec fn is_at_work(operator: Operator, round: Size) -> Bool {
  operator.is_line_open
    and every absence in operator.absences { not absence.span.covers(operator.date, round) }
}
