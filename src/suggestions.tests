import test_tabs { css }
import server/scenarios { wait }
import ./board
import ./helpers/requests { assigning, claiming, marking, refusal, sparing_wrists }
import ./helpers/sample { Line, set_up_line, set_up_trained_line }
import ./helpers/users { invited }
import ./helpers/values { march }
import ./main { play }
import ./schedule { days_after }
import ./skills

test "a lapsing qualification is favored until a turn is booked to renew it" with scenarios {
  play(() => {
    line = set_up_line()
    expect line.offered(2, 2, line.press) == [("Bo", some(2)), ("Ann", none)]
    expect line.offered(5, 2, line.press) == [("Ann", none)]
    line.bo.send(claiming(3, 1, line.press))
    expect line.offered(2, 2, line.press) == [("Ann", none), ("Bo", none)]
  })
}

test "a turn over 7 days before a last chance ends the favor only once it's marked" with scenarios {
  play(() => {
    line = set_up_trained_line(bo_at_press: 10)
    line.bo.send(claiming(2, 1, line.press))
    wait(24h)
    expect line.offered(6, 2, line.press) == [("Bo", some(4)), ("Ann", none)]
    line.sam.send(marking(2, 1, line.press, line.bo_id))
    expect line.offered(6, 2, line.press) == [("Ann", none), ("Bo", none)]
  })
}

test "nobody is suggested past their light duty" with scenarios {
  play(() => {
    line = set_up_line()
    _ = line.sam.send(sparing_wrists(line.ann_id))
    line.sam.send(Server.turns.assign_all(march(1), line.plan(1)))
    expect line.strain(1, line.ann_id) == (8, 11, 8)
  })
}

test "if a claim overtakes the suggestions, none of them is booked" with scenarios {
  play(() => {
    line = set_up_line()
    assignments = line.plan(1)
    line.ann.send(claiming(1, 2, line.press))
    expect refusal(line.sam, Server.turns.assign_all(march(1), assignments.reversed()))
      == "The board has just changed, so nothing was booked. Check the new suggestions."
    expect line.held(1) == ["Ann: Press 2"]
  })
}

fn qualify_through(line: Line, operator_id: Str, station_id: Str, day: Int) {
  if line.skill(operator_id, station_id) is not none { line.withdraw(operator_id, station_id) }
  _ = line.sam.send(Server.skills.sign_off(operator_id, station_id, days_after(march(day), -30)))
  expect line.skill(operator_id, station_id)?.through == march(day)
}

// Books the whole plan for March 2, and returns its turns that save a qualification on its last
// day.
fn book_plan(line: Line) -> List<Text> {
  var assignments = List<Assignment>(), saving = List<Text>()
  for row in line.sam.send(Server.board.of_day(march(2))).rows {
    for round, cell in row.cells {
      :assignable(some(pick)) = cell else continue
      assignments.push(pick.assignment)
      if pick.lapses_in == 0 { saving.push("{pick.name}: {row.name} {round + 1}") }
    }
  }

  line.sam.send(Server.turns.assign_all(march(2), assignments))
  expect saving.all(it => line.held(2).has(it))
  saving
}

test "of two on their last day at a station, the one with one free round gets that" with scenarios {
  play(() => {
    line = set_up_line()
    for id in [line.ann_id, line.bo_id] { qualify_through(line, id, line.press, 2) }
    qualify_through(line, line.bo_id, line.pack, 31)
    for (round, station) in [(2, line.pack), (3, line.weld), (4, line.pack)] {
      line.sam.send(assigning(2, round, station, line.bo_id))
    }

    expect book_plan(line) == ["Bo: Press 1", "Ann: Press 2"]
  })
}

test "someone on their last day at two stations gets the one's only open round" with scenarios {
  play(() => {
    line = set_up_line()
    (_, cy_id) = invited("Cy")
    qualify_through(line, cy_id, line.weld, 31)
    for station in [line.press, line.weld] { qualify_through(line, line.ann_id, station, 2) }
    for (round, id) in [(2, line.bo_id), (3, cy_id), (4, line.bo_id)] {
      line.sam.send(assigning(2, round, line.weld, id))
    }

    expect book_plan(line) == ["Ann: Press 2", "Ann: Weld 1"]
  })
}

test "a supervisor sees a plan for the rest of the day, and books it" with scenarios, test_tabs {
  play(() => {
    line = set_up_line()
    tab = line.sam.open_tab("/")
    expect tab.texts(css("#board .words")) == [
      "Unfilled", "Bo? 3 days left to renew", "Ann? Suggested", "Nobody to spare",
      "Unfilled", "Ann? Suggested", "Bo? Suggested", "Nobody to spare",
      "Unfilled", "Nobody to spare", "Nobody to spare", "Ann? Suggested",
    ]
    tab.click("Book 5 suggestions")
    expect tab.is_visible("5 of 12 turns filled, 0 marked as worked")
  })
}

test "a supervisor sees what a turn would do to each person, and who can't take it"
    with scenarios, test_tabs {
  play(() => {
    line = set_up_line()
    line.bo.send(claiming(1, 2, line.weld))
    tab = line.sam.open_tab("/")
    tab.click("Fill Press, round 3")
    expect tab.texts(css(".choices .person b")) == ["Bo", "Ann"]
    expect tab.texts(css(".choices .figure"))
      == ["15 of 20", "12 of 20", "3 of 20", "8 of 20", "3 of 20", "1 of 20"]
    tab.click("Book Ann")
    expect line.held(1) == ["Ann: Press 3", "Bo: Weld 2"] and not tab.is_visible("Close")

    tab.click("Fill Press, round 2")
    expect tab.is_visible("Nobody who is qualified can take this turn.")
    expect tab.texts(css(".unavailable li")) == [
      "Ann That would be two rounds in a row at this station.",
      "Bo Already at Weld in this round.",
    ]
  })
}
