// A qualification keeps running while its holder is away or the line is closed, so its last chance
// can come before its last day.
import test_tabs { css }
import server/scenarios { wait }
import ./agenda { Rescue }
import ./attendance { Span }
import ./board
import ./helpers/requests { assigning, away, claiming, marking, setting }
import ./helpers/sample { Line, set_up_trained_line }
import ./helpers/values { days, march, monday_to_friday, slot }
import ./main { play }
import ./schedule { days_after, hours }
import ./skills { Skill }
import ./turns

fn bo_at_press(line: Line) -> Skill { line.skill(line.bo_id, line.press) else panic("he has none") }

fn advice_for_bo(line: Line) -> Rescue? {
  line.bo.send(Server.agenda.of_person(none)).skills[0].rescue
}

test "on Friday, the plan saves two qualifications that end on the weekend" with scenarios {
  play(() => {
    line = set_up_trained_line(ann_at_press: 6, bo_at_press: 7)
    _ = line.sam.send(line.running_on(monday_to_friday))
    for id in [line.ann_id, line.bo_id] {
      expect line.skill(id, line.press)?.last_chance == march(5)
    }

    for (round, station) in [(2, line.pack), (3, line.weld), (4, line.pack)] {
      line.bo.send(claiming(5, round, station))
    }

    cells = line.sam.send(Server.board.of_day(march(5))).rows[0].cells
    expect cells[0] is :assignable(some(first)) and first.name == "Bo" and first.lapses_in == 0
    expect cells[1] is :assignable(some(second)) and second.name == "Ann" and second.lapses_in == 0
    line.sam.send(Server.turns.assign_all(march(5), line.plan(5)))
    expect line.held(5)[..2] == ["Bo: Press 1", "Ann: Press 2"]
  })
}

fn set_up_leave() -> Line {
  line = set_up_trained_line(bo_at_press: 20)
  _ = line.sam.send(line.running_on(monday_to_friday))
  line.bo.send(claiming(2, 1, line.weld))
  expect line.offered(2, 2, line.press) == [("Ann", none), ("Bo", none)]
  expect line.sam.send(away(line.bo_id, days(8, 26)))
    == "Qualifications whose last day is within this absence: Press (Mar 20)."
  line
}

test "an absence brings the warning forward, and a worked turn ends it" with scenarios {
  play(() => {
    line = set_up_leave()
    Skill { standing, last_chance, through, .. } = bo_at_press(line)
    expect standing == :lapsing(4) and last_chance == march(5) and through == march(20)
    expect line.offered(2, 2, line.press) == [("Bo", some(3)), ("Ann", none)]

    line.sam.send(assigning(2, 2, line.press, line.bo_id))
    expect line.offered(3, 2, line.press) == [("Ann", none), ("Bo", none)]
    wait(25h)
    line.sam.send(marking(2, 2, line.press, line.bo_id))
    expect bo_at_press(line).through == days_after(march(31), 1)
    expect bo_at_press(line).standing == :current(30)
  })
}

test "once the last chance has passed, none is left, and it lapses after its last day"
    with scenarios {
  play(() => {
    line = set_up_leave()
    wait(24h * 7)
    expect bo_at_press(line).standing == :no_chance_left and advice_for_bo(line) is none
    wait(24h * 12)
    expect bo_at_press(line).standing == :no_chance_left
    wait(24h)
    expect bo_at_press(line).standing == :lapsed
  })
}

test "a turn that waits for its mark is still pointed out when no chance is left" with scenarios {
  play(() => {
    line = set_up_leave()
    line.bo.send(claiming(5, 1, line.press))
    wait(24h * 7)
    expect bo_at_press(line).standing == :no_chance_left
      and advice_for_bo(line) == :booked(march(5))
  })
}

test "a turn is favored only if its renewal outlasts the absence" with scenarios {
  play(() => {
    line = set_up_trained_line(bo_at_press: 20)
    _ = line.sam.send(away(line.bo_id, days(8, 35)))
    expect bo_at_press(line).last_chance == march(7)
    expect line.offered(5, 2, line.press) == [("Ann", none), ("Bo", none)]
    expect line.bo.send(Server.board.of_day(march(5))).rows[0].cells[0] == :claimable(none)

    // So one that's booked for March 5 saves nothing.
    line.bo.send(claiming(5, 1, line.press))
    expect line.bo.send(Server.agenda.of_person(none)).turns[0].holder.lapses_in is none
    expect line.offered(6, 2, line.press) == [("Bo", some(1)), ("Ann", none)]
    expect advice_for_bo(line) == :claimable(march(6), slot(1, line.press))

    // Nor does one on March 6, if the line is closed on the day that it would gain.
    line.sam.send(setting(36, :closed))
    expect advice_for_bo(line) == :claimable(march(7), slot(1, line.press))
  })
}

test "a turn that's ruled out doesn't count as booked" with scenarios {
  play(() => {
    line = set_up_trained_line(bo_at_press: 4)
    line.sam.send(assigning(1, 1, line.press, line.bo_id))
    expect line.offered(2, 2, line.press) == [("Ann", none), ("Bo", none)]
    _ = line.sam.send(away(line.bo_id, days(1, 1)))
    expect line.offered(2, 2, line.press) == [("Bo", some(2)), ("Ann", none)]
    expect line.held(1) == ["Bo: Press 1"]

    // That holds later the same day too.
    _ = line.sam.send(line.changing(line.bo_id, Span { ..days(1, 1), last_round: 1 }))
    expect line.offered(1, 3, line.press) == [("Bo", some(3)), ("Ann", none)]
    expect advice_for_bo(line) == :claimable(march(1), slot(3, line.press))
  })
}

test "a day is a chance until absences take all of its rounds between them" with scenarios {
  play(() => {
    line = set_up_trained_line(bo_at_press: 20)
    _ = line.sam.send(away(line.bo_id, Span { ..days(10, 25), first_round: 3 }))
    expect bo_at_press(line).last_chance == march(10)
    _ = line.sam.send(away(line.bo_id, Span { ..days(9, 10), last_round: 2 }))
    expect bo_at_press(line).last_chance == march(8)

    _ = line.sam.send(away(line.bo_id, Span { ..days(8, 8), last_round: 4 }))
    expect bo_at_press(line).last_chance == march(7)
    line.set_rounds(schedule.usual_schedule().rounds + [hours("16:15", "18:00")])
    expect bo_at_press(line).last_chance == march(8)

    _ = line.sam.send(away(line.ann_id, days(1, 31)))
    expect line.skill(line.ann_id, line.press)?.standing == :no_chance_left
  })
}

test "the pages give both dates where they differ, and say when no chance is left"
    with scenarios, test_tabs {
  both = "Last chance Mar 5. Last day Mar 20."
  (day, badge, totals) = each<(Int, Text, List<Text>)>(
    (1, "4 days left", ["6", "1", "0"]),
    (5, "Last chance", ["6", "1", "0"]),
    (8, "No chance left", ["6", "1", "0"]),
    (21, "Lapsed", ["5", "0", "1"]),
  )
  play(() => {
    line = set_up_leave()
    wait(24h * (day - 1))
    dates: List<Text> = if day == 21 { [] } else { [both] }
    tab = line.bo.open_tab("/qualifications")
    expect tab.texts(css("tbody .badge"))[3] == badge and tab.texts(css(".stats dd")) == totals
    expect tab.texts(css(".both-dates")) == dates

    tab.visit("/me")
    expect tab.texts(css("#skills .badge"))[0] == badge and tab.texts(css(".both-dates")) == dates
    expect tab.is_visible("Claim Press") == (day <= 5)
  })
}
