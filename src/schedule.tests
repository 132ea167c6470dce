import ./helpers/values { march, utc }

fn problem_with(rounds: [Hours]) -> Text? { Schedule { time_zone: "UTC", rounds }.problem() }

test "rounds have to be in order, in a zone that exists" {
  expect usual_schedule().problem() is none
  expect problem_with([hours("07:00", "09:00"), hours("09:00", "10:00")]) is none
  expect problem_with([]) == "A day has from 1 to 12 rounds."
  expect problem_with([hours("07:00", "09:00"), hours("08:59", "10:00")])
    == "Round 2 starts before round 1 has ended."
  expect problem_with([hours("12:30", each("12:30", "02:30"))])
    == "Round 1 has to end after it starts, and within 8 hours."
  expect Schedule { ..usual_schedule(), time_zone: "Mars" }.problem()
    == "Choose a time zone from the list."
}

test "rounds follow the factory's clock when it goes forward" {
  detroit = Schedule { ..usual_schedule(), time_zone: "America/Detroit" }
  expect detroit.rounds_on(march(13))[0].starts == utc(13, "12:00")
  expect detroit.rounds_on(march(14))[0].starts == utc(14, "11:00")
  expect detroit.today(utc(2, "04:59")) == march(1)
  expect detroit.today(utc(2, "05:00")) == march(2)
}

test "a night shift belongs to the day on which it began" {
  nights = Schedule { time_zone: "UTC", rounds: [hours("22:00", "01:00"), hours("01:30", "06:00")] }
  expect nights.problem() is none
  expect nights.rounds_on(march(1)).map(round => (round.starts, round.ends))
    == [(utc(1, "22:00"), utc(2, "01:00")), (utc(2, "01:30"), utc(2, "06:00"))]
  expect nights.today(utc(2, "05:59")) == march(1)
  expect nights.today(utc(2, "06:00")) == march(2)
}

test "a time that comes twice means the first" {
  rounds = [hours("22:00", "01:50"), hours("02:10", "02:40"), hours("02:50", "05:00")]
  new_york = Schedule { time_zone: "America/New_York", rounds }
  expect new_york.rounds_on(Date { year: 2027, month: 11, day: 6 })[0].ends
    == time.parse("2027-11-07T05:50:00Z")
}

// Twelve rounds and their breaks, of ten minutes each.
fn short_rounds(from: zone.LocalTime) -> List<(zone.LocalTime, zone.LocalTime)> {
  List.filled_by(12, i => (from.plus(20m * i) else never, from.plus(20m * i + 10m) else never))
}

// This watches the clock on the wall, and doesn't ask the zone what a time means.
fn first_showing(local: zone.Zone, wanted: zone.LocalTime, from: Moment) -> Moment {
  var moment = from
  loop {
    shown = local.to_local(moment)
    if (shown.date, shown.time) >= (wanted.date, wanted.time) { return moment }
    moment += 10m
  }
}

test "at any change of any clocks, a time is when they first reach it, so no rounds overlap" {
  set_time_limit(2m)
  lead = each(120m, 110m, 0m, -30m)
  for time_zone in tzdata.names() {
    local = tzdata.load(time_zone) else never
    var change = utc(1, "00:00")
    for _ in 0..2 {
      change = local.next_change(change) else break
      from = local.to_local(change - 10m).plus(10m - lead) else never
      typed = short_rounds(from)
      hours_typed = typed.map(((starts, ends)) => Hours { starts: starts.time, ends: ends.time })
      var previous_end = change - 3h
      for i, round in Schedule { time_zone, rounds: hours_typed }.rounds_on(from.date) {
        expect previous_end <= round.starts <= round.ends and round.hours == hours_typed[i]
        expect round.starts == first_showing(local, typed[i].0, change - 3h)
        expect round.ends == first_showing(local, typed[i].1, change - 3h)
        previous_end = round.ends
      }
    }
  }
}
