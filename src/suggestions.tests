import test_tabs { css }
import server/scenarios
import ./board
import ./light_duty { sparing_wrists }
import ./main { play }
import ./sample { Line, claiming, refusal, set_up_line, slot }
import ./schedule { march }

fn offered(line: Line, day: Int, station_id: Str) -> List<(Text, Int?)> {
  choices = line.sam.send(Server.suggestions.for_turn(march(day), slot(2, station_id)))
  choices.available.map(it => (it.workload.name, it.lapses_in))
}

fn suggested(line: Line) -> List<Assignment> {
  cells = line.sam.send(Server.board.of_day(none)).rows.flat_map(row => row.cells)
  cells.filter_map(cell => if cell is :assignable(suggestion) {
    suggestion?.assignment
  } else {
    none
  })
}

test "a lapsing qualification is favored until a turn is booked to renew it" with scenarios {
  play(() => {
    line = set_up_line()
    expect offered(line, 2, line.press) == [("Bo", some(2)), ("Ann", none)]
    expect offered(line, 5, line.press) == [("Ann", none)]
    line.bo.send(claiming(3, 1, line.press))
    expect offered(line, 2, line.press) == [("Ann", none), ("Bo", none)]
  })
}

test "nobody is suggested past their light duty" with scenarios {
  play(() => {
    line = set_up_line()
    _ = line.sam.send(sparing_wrists(line.ann_id))
    line.sam.send(Server.turns.assign_all(march(1), suggested(line)))
    expect line.strain(1, line.ann_id) == (8, 11, 8)
  })
}

test "if a claim overtakes the suggestions, none of them is booked" with scenarios {
  play(() => {
    line = set_up_line()
    assignments = suggested(line)
    line.ann.send(claiming(1, 2, line.press))
    expect refusal(line.sam, Server.turns.assign_all(march(1), assignments.reversed()))
      == "The board has just changed, so nothing was booked. Check the new suggestions."
    expect line.held(1) == ["Ann: Press 2"]
  })
}

test "a supervisor sees a plan for the rest of the day, and books it" with scenarios, test_tabs {
  play(() => {
    line = set_up_line()
    tab = line.sam.open_tab("/")
    expect tab.texts(css("#board .words")) == [
      "Unfilled", "Bo? 3 days left to renew", "Ann? Suggested", "Nobody to spare",
      "Unfilled", "Ann? Suggested", "Bo? Suggested", "Nobody to spare",
      "Unfilled", "Nobody to spare", "Nobody to spare", "Ann? Suggested",
    ]
    tab.click("Book 5 suggestions")
    expect tab.is_visible("5 of 12 turns filled, 0 marked as worked")
  })
}

test "a supervisor sees what a turn would do to each person, and who can't take it"
    with scenarios, test_tabs {
  play(() => {
    line = set_up_line()
    line.bo.send(claiming(1, 2, line.weld))
    tab = line.sam.open_tab("/")
    tab.click("Fill Press, round 3")
    expect tab.texts(css(".choices .person b")) == ["Bo", "Ann"]
    expect tab.texts(css(".choices .figure"))
      == ["15 of 20", "12 of 20", "3 of 20", "8 of 20", "3 of 20", "1 of 20"]
    tab.click("Book Ann")
    expect line.held(1) == ["Ann: Press 3", "Bo: Weld 2"] and not tab.is_visible("Close")

    tab.click("Fill Press, round 2")
    expect tab.is_visible("Nobody who is qualified can take this turn.")
    expect tab.texts(css(".unavailable li")) == [
      "Ann That would be two rounds in a row at this station.",
      "Bo Already at Weld in this round.",
    ]
  })
}
