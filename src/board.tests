import calls { Seen }
import test_tabs { css }
import server/scenarios { becomes_true, wait }
import ./helpers/requests { assigning, claiming, marking, refusal, releasing }
import ./helpers/sample { set_up_line }
import ./helpers/users { joined, signed_in }
import ./helpers/values { slot }
import ./main { play }

test "the board offers an operator just what the server allows them" with scenarios {
  play(() => {
    line = set_up_line()
    line.sam.send(assigning(1, 1, line.press, line.bo_id))
    line.ann.send(claiming(1, 3, line.weld))
    for row in line.bo.send(Server.board.of_day(none)).rows {
      for round, cell in row.cells {
        is_claimed = refusal(line.bo, claiming(1, round + 1, row.id)) is none
        expect is_claimed == (cell is :claimable(_))
        if is_claimed { line.bo.send(releasing(1, round + 1, row.id, line.bo_id)) }

        if cell is :held(holder) {
          expect holder.may_release
            == (refusal(line.bo, Server.turns.release(Seen.of(holder.booking))) is none)
        }
      }
    }
  })
}

test "the calendar's first and last days have an empty board, which can't be booked"
    with scenarios {
  play(() => {
    line = set_up_line()
    date = Date.parse(each("0000-01-01", "9999-12-31")) else never
    expect line.sam.send(Server.board.of_day(date)).rows[0].cells.all(cell => cell is :closed)
    expect line.sam.send(Server.board.week(date)).any(coverage => coverage.date == date)
    expect line.sam.send(Server.turns.assign(date, slot(1, line.weld), line.ann_id)) fails e
      and e.kind is :invalid
  })
}

// ## Through the page

test "the board shows who has each turn, and adds up each person's strain"
    with scenarios, test_tabs {
  play(() => {
    line = set_up_line()
    line.sam.send(assigning(1, 1, line.press, line.ann_id))
    line.sam.send(marking(1, 1, line.press, line.ann_id))
    line.bo.send(claiming(1, 2, line.press))
    line.bo.send(claiming(2, 1, line.weld))
    tab = line.ann.open_tab("/")
    tab.click("Claim Weld, round 2")

    expect tab.texts(css("#board .words")) == [
      "Ann ✓ Worked", "Bo Renews if worked", "Open Too much for your wrists",
      "Open Too much for your wrists",
      "Unfilled", "Ann", "Open Not twice in a row", "Open Too much for your wrists",
      "Unfilled", "Open You're elsewhere", "Claim", "Claim",
    ]
    expect tab.is_visible("3 of 12 turns filled, 1 marked as worked")
    expect tab.texts(css(".day small")) == ["3/12", "1/12", "0/12", "0/12", "0/12", "0/12", "0/12"]
    expect tab.texts(css(".summary .figure")) == ["15 of 20", "12 of 20", "3 of 20"]
    expect tab.texts(css("#strain .figure"))
      == ["15 of 20", "12 of 20", "3 of 20", "8 of 20", "3 of 20", "1 of 20"]
    expect tab.attribute(css(".summary div:first-child .worked"), "style") == "width: 40%;"
    expect tab.attribute(css(".summary div:first-child .booked"), "style") == "width: 35%;"

    expect tab.texts(css("#strain td:nth-child(2)")) == ["2", "1"]
    expect tab.texts(css(".chips")) == ["W 8 S 3 B 1", "W 7 S 9 B 2", "W 1 S 2 B 6"]

    tab.click("Give back Weld, round 2")
    expect tab.texts(css(".summary .figure")) == ["8 of 20", "3 of 20", "1 of 20"]
    tab.click(css(".day:nth-of-type(3)"))
    expect tab.is_visible("Tuesday, Mar 2")
    expect tab.texts(css("#strain .figure"))
      == ["0 of 20", "0 of 20", "0 of 20", "7 of 20", "9 of 20", "2 of 20"]
  })
}

test "of two operators who both see a turn as open, the slower is told who got it"
    with scenarios, test_tabs {
  play(() => {
    line = set_up_line()
    (ann, bo) = (line.ann.open_tab("/"), line.bo.open_tab("/"))
    ann.set_network(:late_request(2s))
    ann.click("Claim Press, round 3")
    bo.click("Claim Press, round 3")
    expect becomes_true(10s, () => ann.has_text(css("body"), "Bo already has this turn."))
    expect ann.texts(css(".held b")) == ["Bo"] and bo.texts(css(".held.own b")) == ["Bo"]
  })
}

test "a claim is made once, whatever the network does" with scenarios, test_tabs {
  play(() => {
    tab = set_up_line().ann.open_tab("/")
    tab.set_network(each(:lost_request(1), :lost_reply(1)))
    tab.click("Claim Pack, round 3")
    wait(20s)
    expect tab.texts(css(".held b")) == ["Ann"] and not tab.has_text(css("body"), "already has")
  })
}

test "an open board notices that a round has started" with scenarios, test_tabs {
  play(() => {
    line = set_up_line()
    wait(14m + 30s)
    tab = line.ann.open_tab("/")
    expect tab.is_visible("Claim Pack, round 2") and not tab.is_visible("Now")
    wait(35s)
    expect not tab.is_visible("Claim Pack, round 2") and tab.has_text(css("th.now"), "Round 2")
  })
}

test "a new line tells its supervisor where to begin, and keeps operators out of the setup"
    with scenarios, test_tabs {
  play(() => {
    office = signed_in("admin").open_tab("/")
    office.click("Add your stations")
    expect office.address() == "/stations"

    floor = joined("ann").open_tab("/")
    expect floor.is_visible("There are no stations yet.")
      and not floor.is_visible("Set up your line")
    floor.click("My turns")
    expect floor.is_visible("A supervisor hasn't recorded any yet.")
    floor.visit("/settings")
    expect floor.is_visible("Go to the board") and not floor.is_visible("Save limits")
  })
}

test "the board steps a week at a time, and back to today" with scenarios, test_tabs {
  play(() => {
    tab = joined("ann").open_tab("/?date=2027-03-03")
    tab.click("Next week")
    expect tab.is_visible("Wednesday, Mar 10")
    expect tab.texts(css(".day b")) == ["8", "9", "10", "11", "12", "13", "14"]
    tab.click("Previous week")
    expect tab.is_visible("Wednesday, Mar 3")
    tab.click("Back to today")
    expect tab.is_visible("Monday, Mar 1")
  })
}
