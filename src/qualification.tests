import ./schedule { march }

test "a qualification is good on its last day, and is flagged for the week before" {
  term = Term { since: march(2), through: march(20) }
  expect not term.covers(march(each(1, 21)))
  expect term.covers(march(each(2, 20)))
  expect term.standing(march(12)) == :current(8)
  expect term.standing(march(13)) == :lapsing(7)
  expect term.standing(march(20)) == :lapsing(0)
  expect term.standing(march(21)) == :lapsed
}
