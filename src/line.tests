import test_tabs { css }
import server/scenarios { wait }
import ./board
import ./helpers/requests { assigning, claiming, marking, refusal }
import ./helpers/sample { set_up_line, set_up_trained_line }
import ./helpers/values { march }
import ./main { play }
import ./schedule { hours }
import ./workloads

const usual = Limits { wrists: 20, shoulders: 20, back: 20 }

test "a lower limit reopens the turns that pass it, once the supervisor agrees"
    with scenarios, test_tabs {
  play(() => {
    line = set_up_line()
    for round in [1, 3] { line.ann.send(claiming(2, round, line.pack)) }
    tab = line.sam.open_tab("/settings")
    tab.type("Back", "11")
    tab.click("Save limits")
    expect tab.is_visible("1 booked turn would no longer fit: Ann at Pack on Mar 2, round 3.")
    tab.click("Save and reopen")
    expect line.held(2) == ["Ann: Pack 1"]
    expect refusal(line.ann, claiming(2, 3, line.pack))
      == "Back would reach 12, and the daily limit is 11."
  })
}

test "a limit that's lowered below what's been worked stops further turns, and spares past days"
    with scenarios, test_tabs {
  play(() => {
    line = set_up_line()
    line.ann.send(claiming(2, 1, line.press))
    line.ann.send(claiming(2, 2, line.pack))
    wait(24h)
    _ = line.agree_to(consent => Server.line.set_limits(consent, Edit.of(usual, Limits {
      wrists: 5,
      shoulders: 18,
      back: 19,
    })))

    expect line.held(2) == ["Ann: Press 1"]
    expect line.ann.send(Server.workloads.of_day(march(1))).all(load => load.wrists.limit == 20)

    tab = line.ann.open_tab("/")
    expect tab.texts(css(".summary .figure")) == ["8 of 5", "3 of 18", "1 of 19"]
    expect tab.count(css(".summary .over")) == 1
    line.sam.send(marking(2, 1, line.press, line.ann_id))
  })
}

test "new rounds apply to the days whose work hasn't begun" with scenarios {
  play(() => {
    line = set_up_line()
    for (day, round) in [(1, 4), (2, 1), (2, 4)] { line.ann.send(claiming(day, round, line.pack)) }
    line.sam.send(assigning(1, 1, line.pack, line.ann_id))
    shorter = [hours("06:00", "09:00"), hours("09:30", "12:00")]
    line.set_rounds(shorter)
    expect line.held(1) == ["Ann: Pack 1", "Ann: Pack 4"] and line.held(2) == ["Ann: Pack 1"]
    expect line.ann.send(Server.board.of_day(march(2))).rounds.map(it => it.hours) == shorter
  })
}

test "a supervisor adds a round and picks a zone, and is told of an overlap"
    with scenarios, test_tabs {
  play(() => {
    tab = set_up_line().sam.open_tab("/settings")
    tab.click("Add a round")
    tab.type("Round 5 starts", "15:30")
    tab.type("Round 5 ends", "17:00")
    tab.click("Save rounds")
    expect tab.is_visible("Round 5 starts before round 4 has ended.")
    tab.type("Round 5 starts", "16:10")
    tab.type("Time zone", "honolulu")
    tab.click("Pacific/Honolulu")
    tab.click("Save rounds")
    tab.click("Board")
    expect tab.is_visible("Sunday, Feb 28") and tab.count(css("th.round")) == 5
  })
}

test "a supervisor backs out of removing a round that's booked, and then agrees to it"
    with scenarios, test_tabs {
  play(() => {
    line = set_up_trained_line()
    line.bo.send(claiming(2, 4, line.pack))
    tab = line.sam.open_tab("/settings")
    tab.click("Remove the last round")
    tab.click("Save rounds")
    expect tab.is_visible("1 booked turn would no longer fit: Bo at Pack on Mar 2, round 4.")
    tab.click("Go back")
    expect line.held(2) == ["Bo: Pack 4"] and not tab.is_visible("The rounds are saved.")
    expect line.bo.send(Server.board.of_day(march(2))).rounds.size == 4

    tab.click("Save rounds")
    tab.click("Save and reopen")
    expect line.held(2) == [] and tab.is_visible("The rounds are saved.")
    for day in [1, 2] {
      expect line.bo.send(Server.board.of_day(march(day))).rounds.size == 3
    }
  })
}
