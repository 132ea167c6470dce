import ./helpers/values { march }

test "a qualification is good on its last day, and is flagged for the week before" {
  term = Term { since: march(2), through: march(20) }
  expect not term.covers(march(each(1, 21)))
  expect term.covers(march(each(2, 20)))
  expect term.standing(march(20), march(12)) == :current(8)
  expect term.standing(march(20), march(13)) == :lapsing(7)
  expect term.standing(march(20), march(20)) == :lapsing(0)
  expect term.standing(march(20), march(21)) == :lapsed
}

test "a warning counts to the last chance, and the qualification runs on after it" {
  term = Term { since: march(2), through: march(20) }
  expect term.standing(march(12), march(4)) == :current(8)
  expect term.standing(march(12), march(5)) == :lapsing(7)
  expect term.standing(march(12), march(12)) == :lapsing(0)
  expect term.standing(march(12), march(each(13, 20))) == :no_chance_left
  expect term.standing(none, march(2)) == :no_chance_left
  expect term.standing(march(12), march(21)) == :lapsed
}
