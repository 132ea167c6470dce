import calls { ExportCall }
import tasks
import test_tabs { BrowserTab, css }
import server/scenarios { TestClient, anonymous, becomes_true, wait }
import ./board
import ./helpers/requests {
  assigning, away, claiming, covering, refusal, releasing, sparing_wrists,
}
import ./helpers/sample { Line, set_up_trained_line }
import ./helpers/users { invited }
import ./helpers/values { days, march }
import ./main { play }
import ./people
import ./schedule { days_after }
import ./skills

// Ann has the press in round 3 of March 2. She, Bo and Cy are qualified for everything.
fn set_up(bo_at_press: Int = 31) -> (Line, TestClient) {
  line = set_up_trained_line(bo_at_press: bo_at_press)
  line.ann.send(claiming(2, 3, line.press))
  (cy, _) = trained(line, "Cy", [line.press, line.weld, line.pack])
  (line, cy)
}

fn trained(line: Line, name: Str, station_ids: [Text], through: Int = 31) -> (TestClient, Text) {
  (client, id) = invited(name)
  for station_id in station_ids {
    _ = line.sam.send(Server.skills.sign_off(id, station_id, days_after(march(through), -30)))
  }

  (client, id)
}

fn anns_turn(line: Line) -> ExportCall<Cover> { covering(2, 3, line.press, line.ann_id) }

fn releasing_anns_turn(line: Line) -> ExportCall<()> { releasing(2, 3, line.press, line.ann_id) }

// The list for Ann's turn, with a line for each person.
fn listed(line: Line, viewer: TestClient) -> List<Text> {
  choices = viewer.send(anns_turn(line)).choices
  offered = choices.available.map(it => {
    load = it.workload
    left = if it.lapses_in is some(days_left) { Text(", {days_left} days left") } else { "" }
    Text("{load.name} at {load.wrists.total}, {load.shoulders.total}, {load.back.total}{left}")
  })

  offered + choices.unavailable.map(it => Text("{it.name} can't. {it.reason}"))
}

fn book_first_round(line: Line, cy: TestClient) {
  line.bo.send(claiming(2, 1, line.weld))
  cy.send(claiming(2, 1, line.pack))
}

test "the list has the best fit first, and the turn stays with its holder" with scenarios {
  play(() => {
    (line, cy) = set_up()
    book_first_round(line, cy)
    was = line.sam.send(Server.board.of_day(march(2)))
    expect listed(line, line.ann) == ["Cy at 9, 5, 7", "Bo at 15, 12, 3"]
    expect line.sam.send(Server.board.of_day(march(2))) == was
    expect refusal(cy, claiming(2, 3, line.press)) == "Ann already has this turn."
    line.ann.send(releasing_anns_turn(line))
    expect refusal(cy, claiming(2, 3, line.press)) is none
  })
}

test "someone whose qualification it would save comes first" with scenarios {
  play(() => {
    (line, cy) = set_up(bo_at_press: 4)
    book_first_round(line, cy)
    expect listed(line, line.ann) == ["Bo at 15, 12, 3, 2 days left", "Cy at 9, 5, 7"]
  })
}

fn leave_nobody_free(line: Line, cy: TestClient) {
  line.bo.send(claiming(2, 3, line.weld))
  cy.send(claiming(2, 2, line.press))
  (_, di_id) = trained(line, "Di", [line.press])
  _ = line.sam.send(away(di_id, days(2, 2)))
  _ = trained(line, "Ed", [line.press], through: 1)
  _ = trained(line, "Flo", [line.weld, line.pack])
}

test "each coworker who is signed off and can't take it has a reason" with scenarios {
  play(() => {
    (line, cy) = set_up()
    leave_nobody_free(line, cy)
    expect listed(line, line.ann).sorted() == [
      "Bo can't. Already at Weld in this round.",
      "Cy can't. That would be two rounds in a row at this station.",
      "Di can't. Away for this round.",
      "Ed can't. Only qualified through Mar 1.",
    ]
  })
}

test "someone who has left, or whose sign-off was withdrawn, isn't listed" with scenarios {
  play(() => {
    (line, _) = set_up()
    (_, di_id) = trained(line, "Di", [line.press])
    line.sam.send(Server.people.set_disabled(di_id, true))
    line.withdraw(line.bo_id, line.press)
    expect listed(line, line.ann) == ["Cy at 8, 3, 1"]
  })
}

test "someone who would pass a limit is offered once that's raised" with scenarios {
  play(() => {
    (line, _) = set_up()
    for (round, station) in [(1, line.press), (2, line.weld)] {
      line.bo.send(claiming(2, round, station))
    }

    expect listed(line, line.ann)
      == ["Cy at 8, 3, 1", "Bo can't. Wrists would reach 23, and the daily limit is 20."]
    _ = line.sam.send(line.limiting_wrists(23))
    expect listed(line, line.ann) == ["Cy at 8, 3, 1", "Bo at 23, 15, 4"]
  })
}

test "only its holder and a supervisor get the list, and only for an upcoming turn" with scenarios {
  play(() => {
    (line, cy) = set_up()
    book_first_round(line, cy)
    expect listed(line, line.sam) == ["Cy at 9, 5, 7", "Bo at 15, 12, 3"]
    expect refusal(line.bo, anns_turn(line)) == "That isn't your turn."
    expect line.bo.send(covering(2, 3, line.press, line.bo_id)) fails e and e.kind is :forbidden
    expect anonymous().send(anns_turn(line)) fails e and e.kind is :signed_out

    line.sam.send(assigning(1, 1, line.weld, line.ann_id))
    for viewer in [line.ann, line.sam] {
      expect refusal(viewer, covering(1, 1, line.weld, line.ann_id)) == "This turn has started."
      for (round, station) in [(4, line.pack), (99, line.press), (3, "nowhere")] {
        expect viewer.send(covering(2, round, station, line.ann_id)) fails e
          and e.kind is :forbidden
      }
    }
  })
}

test "a list that's refused says what has become of the turn" with scenarios {
  play(() => {
    (line, cy) = set_up()
    line.sam.send(releasing_anns_turn(line))
    expect refusal(line.ann, anns_turn(line))
      == "This turn is no longer yours. It has been reopened."
    expect refusal(line.sam, anns_turn(line)) == "This turn has been reopened."
    cy.send(claiming(2, 3, line.press))
    expect refusal(line.ann, anns_turn(line))
      == "This turn is no longer yours. It has changed hands."
    expect refusal(line.sam, anns_turn(line)) == "This turn has changed hands."
  })
}

// With Pack, Bo's light duty would keep him off the list. Without, it would put him after Cy.
test "a coworker's light duty shows in a supervisor's list, and not in an operator's"
    with scenarios {
  has_pack = each(false, true)
  play(() => {
    (line, cy) = set_up()
    cy.send(claiming(2, 1, line.weld))
    if has_pack { line.bo.send(claiming(2, 1, line.pack)) }
    was = line.ann.send(anns_turn(line))
    expect was.choices.available.map(it => it.workload.name) == ["Bo", "Cy"]

    _ = line.sam.send(sparing_wrists(line.bo_id))
    expect line.ann.send(anns_turn(line)) == was

    too_much = "Wrists would reach 9, and the daily limit is 8."
    for_bo: Text = if has_pack { "Bo can't. {too_much}" } else { "Bo at 8, 3, 1" }
    expect listed(line, line.sam) == ["Cy at 15, 12, 3", for_bo]
    line.ann.send(releasing_anns_turn(line))
    expect refusal(line.bo, claiming(2, 3, line.press)) == if has_pack { too_much } else { none }
  })
}

test "looking while a coworker claims never leaves the turn open" with scenarios {
  play(() => {
    (line, cy) = set_up()
    simulate(only: [], () => {
      statuses = tasks.map_index(3, i => match i {
        0 => line.ann.post_call(anns_turn(line)).status()
        1 => line.sam.post_call(anns_turn(line)).status()
        else => cy.post_call(claiming(2, 3, line.press)).status()
      })

      expect statuses == [200, 200, 400] and line.held(2) == ["Ann: Press 3"]
    })
  })
}

// ## Through the page

fn opened_by_ann(line: Line) -> BrowserTab {
  tab = line.ann.open_tab("/?date=2027-03-02")
  tab.click("Who could cover? Press, round 3")
  tab
}

fn opened_by_sam(line: Line) -> BrowserTab {
  tab = line.sam.open_tab("/?date=2027-03-02")
  tab.click("Press, round 3: Ann")
  tab.click("Who could cover?")
  tab
}

fn offered(tab: BrowserTab) -> List<Text> { tab.texts(css("dialog .choices .person b")) }

fn says_only(tab: BrowserTab, message: Str) -> Bool {
  tab.texts(css("dialog p")) == [message] and tab.count(css("dialog li")) == 0
}

test "the board leads to a list with no button to book, and one tap still gives the turn back"
    with scenarios, test_tabs {
  play(() => {
    (line, cy) = set_up(bo_at_press: 4)
    book_first_round(line, cy)
    (office, floor) = (opened_by_sam(line), opened_by_ann(line))
    for tab in [office, floor] {
      expect tab.texts(css("dialog hgroup p")) == ["Press, round 3 Mar 2, 11:45 AM – 1:45 PM"]
      expect offered(tab) == ["Bo", "Cy"] and tab.texts(css("dialog .badge")) == ["2 days left"]
      expect tab.texts(css("dialog .figure"))
        == ["15 of 20", "12 of 20", "3 of 20", "9 of 20", "5 of 20", "7 of 20"]
      expect tab.count(css("dialog button")) == 1
      tab.click("Close")
      expect tab.count(css("dialog")) == 0
    }

    floor.click("Give back Press, round 3")
    expect line.held(2) == ["Bo: Weld 1", "Cy: Pack 1"]
  })
}

test "the list says when nobody could take the turn" with scenarios, test_tabs {
  play(() => {
    (line, cy) = set_up()
    leave_nobody_free(line, cy)
    tab = opened_by_ann(line)
    expect tab.is_visible("Nobody who is qualified can take this turn.") and offered(tab) == []
    expect tab.texts(css(".unavailable li")).sorted() == [
      "Bo Already at Weld in this round.",
      "Cy That would be two rounds in a row at this station.",
      "Di Away for this round.",
      "Ed Only qualified through Mar 1.",
    ]
  })
}

test "an open list follows a new limit" with scenarios, test_tabs {
  play(() => {
    (line, _) = set_up()
    for (round, station) in [(1, line.press), (2, line.weld)] {
      line.bo.send(claiming(2, round, station))
    }

    tab = opened_by_ann(line)
    expect offered(tab) == ["Cy"]
    _ = line.sam.send(line.limiting_wrists(23))
    expect becomes_true(3s, () => offered(tab) == ["Cy", "Bo"])
    expect tab.texts(css("dialog .figure"))[3..] == ["23 of 23", "15 of 20", "4 of 20"]
  })
}

test "an open list follows a claim, and says when the turn is reopened or changes hands"
    with scenarios, test_tabs {
  play(() => {
    (line, cy) = set_up()
    line.bo.send(claiming(2, 1, line.weld))
    (office, floor) = (opened_by_sam(line), opened_by_ann(line))
    expect offered(floor) == ["Cy", "Bo"]
    cy.send(claiming(2, 3, line.pack))
    expect becomes_true(3s, () => offered(floor) == ["Bo"])
    expect floor.texts(css(".unavailable li")) == ["Cy Already at Pack in this round."]

    line.sam.send(releasing_anns_turn(line))
    wait(3s)
    expect says_only(floor, "This turn is no longer yours. It has been reopened.")
    expect says_only(office, "This turn has been reopened.")

    line.bo.send(claiming(2, 3, line.press))
    wait(3s)
    expect says_only(floor, "This turn is no longer yours. It has changed hands.")
    expect says_only(office, "This turn has changed hands.")

    line.bo.send(releasing(2, 3, line.press, line.bo_id))
    line.ann.send(claiming(2, 3, line.press))
    expect becomes_true(3s, () => offered(floor) == ["Bo"] and offered(office) == ["Bo"])
  })
}

test "an open list says when the turn starts, and the board no longer leads to it"
    with scenarios, test_tabs {
  play(() => {
    (line, cy) = set_up()
    book_first_round(line, cy)
    wait(26h + 44m + 30s)
    (office, floor) = (opened_by_sam(line), opened_by_ann(line))
    expect offered(floor) == ["Cy", "Bo"] and floor.count(css("#board .cover")) == 1
    wait(35s)
    for tab in [office, floor] {
      expect says_only(tab, "This turn has started.")
      tab.click("Close")
    }

    expect floor.count(css("#board .cover")) == 0
    office.click("Press, round 3: Ann")
    expect office.is_visible("Ann worked it") and not office.is_visible("Who could cover?")
  })
}

test "the holder's page leads them and a supervisor to the list, which outlasts the turn's row"
    with scenarios, test_tabs {
  play(() => {
    (line, cy) = set_up()
    book_first_round(line, cy)
    line.ann.send(claiming(2, 1, line.press))
    expect line.bo.open_tab("/crew/{line.ann_id}").count(css("#turns button")) == 0

    (office, floor) = (line.sam.open_tab("/crew/{line.ann_id}"), line.ann.open_tab("/me"))
    for tab in [office, floor] {
      tab.click("Who could cover? Tue, Mar 2, round 3")
      expect offered(tab) == ["Cy", "Bo"]
    }

    line.sam.send(releasing_anns_turn(line))
    wait(3s)
    expect says_only(floor, "This turn is no longer yours. It has been reopened.")
    expect says_only(office, "This turn has been reopened.")
    floor.click("Close")
    floor.click("Who could cover? Tue, Mar 2, round 1")
    expect floor.texts(css(".unavailable li"))
      == ["Bo Already at Weld in this round.", "Cy Already at Pack in this round."]
  })
}
