import random
import ../share/strain { Limits, Rating, Ratings }
import ./helpers/values { march, turn }
import ./qualification { Term }

const limits = Limits { wrists: 12, shoulders: 12, back: 12 }

fn station(id: Str, wrists: Rating) -> RatedStation {
  RatedStation { id, name: id, ratings: Ratings { wrists, shoulders: 0, back: 0 } }
}

// It's March 10. Each qualification is a station and its last day.
fn operator(id: Str, qualifications: [(Text, Int)]) -> Operator {
  terms = Map.of(qualifications, it => (it.0, Term { since: march(1), through: march(it.1) }))
  last_chances = Map.of(qualifications, it => (it.0, march(it.1)))
  Operator { id, date: march(10), limits, qualifications: terms, last_chances }
}

fn describe(picks: [Candidate]) -> List<Text> {
  picks.map(it => "{it.turn.operator_id} {it.turn.slot.station_id} {it.turn.slot.round}").sorted()
}

test "those about to lapse come first, and then the least strained" {
  crew = [
    operator("tired", [("press", 18)]),
    operator("fresh", [("press", 31)]),
    operator("soon", [("press", 17)]),
    operator("sooner", [("press", 10)]),
    operator("lapsed", [("press", 9)]),
    operator("spent", [("press", 10)]),
  ]
  day = Day {
    rounds: [],
    turns: [turn("tired", 0, "a", 3), turn("sooner", 0, "b", 6), turn("spent", 0, "c", 7)],
  }

  expect ranked(day, 1, station("press", 6), crew).map(it => (it.turn.operator_id, it.peak_percent))
    == [("sooner", 100), ("soon", 50), ("fresh", 50), ("tired", 75)]
}

test "of two who lapse on the same day, the less strained comes first, and a full tie keeps its order" {
  crew = ["tired", "zed", "abe"].map(id => operator(id, [("press", 12)]))
  day = Day { rounds: [], turns: [turn("tired", 0, "a", 3)] }
  expect ranked(day, 1, station("press", 6), crew).map(it => it.turn.operator_id)
    == ["zed", "abe", "tired"]
  expect ranked(day, 1, station("press", 6), []).is_empty()
}

test "a plan keeps back the strain that a renewal needs, and favors it only once" {
  crew = [
    operator("ann", [("weld", 31), ("press", 12)]),
    operator("bo", [("press", 31)]),
    operator("cy", [("press", 31)]),
  ]
  picks = plan(Day { rounds: [] }, [0, 1, 2], [station("weld", 9), station("press", 6)], crew)
  expect describe(picks) == ["ann press 0", "bo press 1", "cy press 2"]
}

test "when there's one turn for two who are lapsing, the sooner gets it" {
  crew = [operator("ann", [("press", 12)]), operator("bo", [("press", 11)])]
  expect describe(plan(Day { rounds: [] }, [3], [station("press", 6)], crew)) == ["bo press 3"]
}

// Drawn boards seldom need this. Ann can leave the press to Bo only once she has left the welder to
// Cy.
test "one move can open the way for another" {
  crew = [
    operator("ann", [("press", 10), ("weld", 10)]),
    operator("bo", [("press", 10)]),
    operator("cy", [("weld", 10)]),
  ]
  booked = [
    turn("bo", 1, "a"), turn("bo", 2, "b"), turn("cy", 0, "b"), turn("cy", 2, "c"),
    turn("di", 2, "press"),
  ]
  picks = plan(
    Day { rounds: [], turns: booked },
    [0, 1, 2],
    [station("press", 1), station("weld", 1)],
    crew,
  )
  expect describe(picks.filter(it => it.lapses_in == 0))
    == ["ann press 1", "ann weld 2", "bo press 0", "cy weld 1"]
}

test "a plan saves the only welder for the welding" {
  crew = [operator("ann", [("press", 31), ("weld", 31)]), operator("bo", [("press", 31)])]
  picks = plan(Day { rounds: [] }, [0], [station("press", 6), station("weld", 1)], crew)
  expect describe(picks) == ["ann weld 0", "bo press 0"]
}

type LastDay = Int where 5 <= it <= 25

test "any plan can be booked whole, and leaves open only what nobody could still take" (
  ratings: [Ratings; 3],
  last_days: [[LastDay; 3]; 4],
) {
  line = List.filled_by(3, i => RatedStation { id: "s{i}", name: "", ratings: ratings[i] })
  crew = List.filled_by(
    4,
    i => operator("o{i}", List.filled_by(3, j => (Text("s{j}"), Int(last_days[i][j])))),
  )
  var day = Day { rounds: [] }
  for pick in plan(Day { rounds: [] }, [0, 1, 2, 3], line, crew) { day.book(pick.turn, limits) }
  for round in 0..4 {
    expect line.all(it => ranked(day, round, it, crew).is_empty())
  }
}

// ## Part-claimed boards, with many qualifications on their last day

data Floor { day: Day, rounds: List<Size>, stations: List<RatedStation>, crew: List<Operator> }

// Generated lists are too short and too alike to crowd a board, so this draws one from a seed.
fn drawn_floor(seed: u32) -> Floor {
  var rng = random.new(seed)
  round_count = 2 + rng.below(4)
  stations = List.filled_by(2 + rng.below(5), i => station("s{i}", Rating(rng.below(7))))
  crew = List.filled_by(2 + rng.below(7), i => {
    last_days = stations.map(it => (it.id, Int([9, 10, 10, 11, 31][rng.below(5)])))
    operator("o{i}", last_days)
  })

  var day = Day { rounds: [] }
  for _ in 0..rng.below(round_count * stations.size) {
    (claimer, place) = (crew[rng.below(crew.size)], stations[rng.below(stations.size)])
    day.book(claimer.turn_at(Size(rng.below(round_count)), place), limits) catch _ { continue }
  }

  rounds = List.filled_by(round_count, round => Size(round))
  Floor { day, rounds: rounds[rng.below(2)..], stations, crew }
}

fn can_book(day: Day, turns: [Turn]) -> Bool {
  var booked = copy day
  for added in turns {
    booked.book(added, limits) catch _ { return false }
  }

  true
}

// The turns as they are, and with each one of them in each other round.
fn with_one_moved(turns: [Turn], rounds: [Size]) -> List<List<Turn>> {
  var choices: List<List<Turn>> = [turns]
  for index in 0..turns.size {
    for round in rounds {
      var moved: List<Turn> = turns
      moved[index].slot.round = round
      choices.push(moved)
    }
  }

  choices
}

fn expect_no_needless_lapse(floor: Floor) {
  Floor { day, rounds, stations, crew } = floor
  picks = plan(day, rounds, stations, crew)
  planned = picks.map(it => it.turn)
  expect can_book(day, planned) and planned.all(it => rounds.has(it.slot.round))

  saving = picks.filter(it => it.lapses_in == 0).map(it => it.turn)
  choices = with_one_moved(saving, rounds).filter(turns => can_book(day, turns))
  for person in crew {
    for place in stations {
      last_day = person.qualifications[place.id].through
      (booked, suggested, saves) = (
        day.turns.count(it => it.operator_id == person.id and it.slot.station_id == place.id),
        planned.count(it => it.operator_id == person.id and it.slot.station_id == place.id),
        saving.count(it => it.operator_id == person.id and it.slot.station_id == place.id),
      )

      expect suggested == 0 or last_day >= march(10)
      is_at_stake = last_day == march(10) and booked == 0
      expect saves == if is_at_stake { min(suggested, 1) } else { 0 }
      if not is_at_stake or saves == 1 { continue }
      for turns in choices {
        expect rounds.all(round => not can_book(day, turns + [person.turn_at(round, place)]))
      }
    }
  }
}

test "a plan can be booked whole, and lets nothing lapse that moving one suggestion would save" (
  seed: u32,
) {
  expect_no_needless_lapse(drawn_floor(seed))
}
