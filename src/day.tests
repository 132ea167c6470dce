import ./helpers/values { march, turn, utc }

const limits = Limits { wrists: 10, shoulders: 11, back: 12 }

fn day_with(turns: [Turn]) -> Day { Day { rounds: [], turns } }

test "a turn may reach each limit exactly, but not pass it" {
  day = day_with([turn("ann", 0, "press", 6, 6, 6), turn("bo", 0, "weld", 9, 9, 9)])
  expect day.clash(turn("ann", 1, "weld", 4, 5, 6), limits) is none
  expect day.clash(turn("ann", 1, "weld", 5, 5, 6), limits) == :over_limit(:wrists, 11, 10)
  expect day.clash(turn("ann", 1, "weld", 4, 6, 6), limits) == :over_limit(:shoulders, 12, 11)
  expect day.clash(turn("ann", 1, "weld", 4, 5, 7), limits) == :over_limit(:back, 13, 12)
}

test "a turn has one person, who is in one place, and moves on at each break" {
  day = day_with([turn("ann", 1, "press")])
  expect day.clash(turn("bo", 1, "press"), limits) == :taken("ann")
  expect day.clash(turn("ann", 1, "weld"), limits) == :busy("press")
  expect day.clash(turn("ann", each(0, 2), "press"), limits) == :no_change_of_station
  expect day.clash(turn("ann", 3, "press"), limits) is none
  expect day.clash(turn("bo", 2, "press"), limits) is none
}

test "a turn is upcoming until the very moment that its round starts" {
  day = Day { rounds: schedule.usual_schedule().rounds_on(march(1)) }
  (second, starts) = (turn("ann", 1, "press"), utc(1, "09:15"))
  expect day.is_upcoming(second, starts - 1ms) and not day.is_upcoming(second, starts)
  expect not day.is_upcoming(Turn { ..second, status: :worked(none) }, starts - 1ms)
}

test "a round that was saved running into the next is over once that one starts" {
  jump = utc(14, "07:00")
  day = Day {
    rounds: [
      Round { hours: schedule.hours("00:30", "02:30"), starts: jump - 90m, ends: jump + 30m },
      Round { hours: schedule.hours("03:00", "05:00"), starts: jump, ends: jump + 2h },
    ],
  }

  expect (day.phase(0, jump - 1ms), day.phase(1, jump - 1ms)) == (:under_way, :upcoming)
  expect (day.phase(0, jump), day.phase(1, jump)) == (:over, :under_way)
  expect day.phase(1, jump + 2h) == :over
}
