// Who to suggest for an open turn. This only proposes, and each booking is checked when it's made.
part ranking_spec

import time
import ../share/strain { BodyPart }
import ./day { Day, Slot, Turn, fits_by_hand, go_together }
import ./obstacles { Operator }
import ./stations { RatedStation }

// `peak_percent` is how much of a limit their most strained body part would have used.
pub data Candidate { turn: Turn, lapses_in: Int?, peak_percent: Int }

// Returns everyone who could take the turn. Those whose qualification for it is about to lapse come
// first, soonest first, and then those whom it would strain least.
pub fn ranked(day: Day, round: Size, station: RatedStation, crew: [Operator]) -> List<Candidate> {
  claim every i in 0..result.size {
    every j in 0..i {
      if result[i].lapses_in is some(later) {
        result[j].lapses_in is some(sooner) and sooner <= later
      }
    }
  }

  // That would hold of an empty list, so these say who is listed, and who counts as about to lapse.
  claim result.size == crew.count(operator => could_take(day, round, station, operator))
  claim every operator in crew {
    if could_take(day, round, station, operator) {
      any listed in result { offers(listed, day, round, station, operator) }
    }
  }

  claim every listed in result {
    any operator in crew {
      could_take(day, round, station, operator) and offers(listed, day, round, station, operator)
    }
  }

  prove every operator in crew {
    (operator.obstacle(day, round, station) is none) == could_take(day, round, station, operator)
  }

  crew
    .filter(operator => operator.obstacle(day, round, station) is none)
    .map(operator => candidate(day, round, station, operator))
    .sorted_by(it => (it.lapses_in is none, it.lapses_in else 0, it.peak_percent))
}

fn candidate(day: Day, round: Size, station: RatedStation, operator: Operator) -> Candidate {
  claim offers(result, day, round, station, operator)

  percents = BodyPart.all.map(body_part => {
    total = day.strain(operator.id, body_part) + station.ratings.on(body_part)
    total * 100 / max(operator.limits.on(body_part), 1)
  })

  Candidate {
    turn: operator.turn_at(round, station),
    lapses_in: operator.lapses_in(day, station.id),
    peak_percent: percents.max() else 0,
  }
}

// Suggests people for as many of the open turns in `rounds` as it can, so that they can all be
// booked together. It doesn't search for the best plan, and so may leave open a turn that another
// would fill. It leaves out a qualification that's on its last chance only if that wouldn't fit
// beside the others that are, even with one of those in another round.
pub fn plan(
  day: Day,
  rounds: [Size],
  stations: [RatedStation],
  crew: [Operator],
) -> List<Candidate> {
  var draft = Draft { day }
  draft.save_qualifications(rounds, stations, crew)
  for round in rounds { draft.fill_round(round, stations, crew) }
  draft.picks
}

data Draft { day: Day, picks: List<Candidate> = [] }

fn Draft.add(edit self, pick: Candidate) {
  @day.turns.push(pick.turn)
  @picks.push(pick)
}

// A qualification that's about to lapse, and that a turn on this day would save.
data Need { operator: read Operator, station: read RatedStation, days_left: Int }

// Gives it the first of those rounds that fits. Returns false if none does.
fn Draft.fit_in(edit self, need: Need, rounds: [Size]) -> Bool {
  round = rounds.first_where(it => need.operator.obstacle(@day, it, need.station) is none)
    else return false
  @add(candidate(@day, round, need.station, need.operator))
  true
}

// This goes first, so that other turns don't use up the strain that a renewal needs.
fn Draft.save_qualifications(
  edit self,
  rounds: [Size],
  stations: [RatedStation],
  crew: [Operator],
) {
  var needs = List<Need>()
  for operator in crew {
    for station in stations {
      if operator.lapses_in(@day, station.id) is some(days_left) {
        needs.push(Need { operator, station, days_left })
      }
    }
  }

  @save_last_days(needs.filter(it => it.days_left == 0), rounds)
  for need in needs.filter(it => it.days_left > 0).sorted_by(it => it.days_left) {
    _ = @fit_in(need, rounds)
  }
}

// One move can open the way for another, so this goes on until no move saves anything more.
fn Draft.save_last_days(edit self, needs: [Need], rounds: [Size]) {
  var waiting = List<Need>()
  for need in needs {
    if not @fit_in(need, rounds) { waiting.push(need) }
  }

  while not waiting.is_empty() {
    were_waiting = waiting.size
    for need in needs { @make_way(need, rounds, edit waiting) }
    if waiting.size == were_waiting { break }
  }
}

// Moves a need's pick to another round, if that lets in one that's waiting. A move changes nobody's
// strain, and frees only its person and its station in the round that it leaves. So it doesn't
// matter which round it goes to.
fn Draft.make_way(edit self, mover: Need, rounds: [Size], edit waiting: List<Need>) {
  pick = @picks.first_where(it => {
    it.turn.operator_id == mover.operator.id and it.turn.slot.station_id == mover.station.id
  }) else return

  var moved = copy self
  moved.day.remove(pick.turn)
  moved.picks.retain(it => it != pick)
  if not moved.fit_in(mover, rounds.filter(it => it != pick.turn.slot.round)) { return }

  waiting.retain(need => {
    is_freed = need.operator.id == mover.operator.id or need.station.id == mover.station.id
    not (is_freed and moved.fit_in(need, [pick.turn.slot.round]))
  })

  if moved.picks.size > @picks.size { self = moved }
}

// The stations that the fewest people could take choose first, and among those the hardest.
fn Draft.fill_round(edit self, round: Size, stations: [RatedStation], crew: [Operator]) {
  in_order = stations.sorted_by(station => {
    takers = crew.count(operator => operator.obstacle(@day, round, station) is none)
    (takers, -BodyPart.all.sum(body_part => Int(station.ratings.on(body_part))))
  })

  for station in in_order {
    if ranked(@day, round, station, crew).first() is some(best) { @add(best) }
  }
}
