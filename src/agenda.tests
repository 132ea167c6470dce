import test_tabs { css }
import server/scenarios { wait }
import ./helpers/requests { assigning, claiming, marking, releasing }
import ./helpers/sample { set_up_line }
import ./helpers/values { march, slot }
import ./main { play }
import ./suggestions

test "an operator sees where they are now and next, and their turns in order"
    with scenarios, test_tabs {
  play(() => {
    line = set_up_line()
    for (day, round, station) in [
      (3, 1, line.press),
      (2, 4, line.pack),
      (2, 2, line.weld),
      (1, 2, line.pack),
    ] {
      line.ann.send(claiming(day, round, station))
    }

    line.bo.send(claiming(2, 3, line.press))
    wait(25h)
    tab = line.ann.open_tab("/me")
    expect tab.texts(css(".whereabouts > div"))
      == ["Now Weld 9:15 AM – 11:15 AM", "Next Pack 2:00 PM – 4:00 PM"]
    expect tab.texts(css(".summary .figure")) == ["8 of 20", "11 of 20", "8 of 20"]
    expect tab.texts(css("#turns b")) == ["Weld", "Pack", "Press"]
    expect tab.texts(css("#turns button"))
      == ["Who could cover?", "Give back", "Who could cover?", "Give back"]
    tab.click("Give back Tue, Mar 2, round 4")
    expect tab.texts(css(".whereabouts > div"))[1] == "Next Press Wed, Mar 3, 7:00 AM – 9:00 AM"

    tab.visit("/crew/{line.bo_id}")
    expect tab.texts(css("#turns b")) == ["Press"] and tab.count(css("main button")) == 0
  })
}

test "an operator is offered the first open turn that would save a qualification"
    with scenarios, test_tabs {
  play(() => {
    line = set_up_line()
    line.ann.send(claiming(1, 2, line.press))
    tab = line.bo.open_tab("/me")
    expect tab.texts(css("#skills small"))
      == ["Round 3 is open on Mon, Mar 1.", "Good through Wed, Mar 31."]
    tab.click("Claim Press")
    expect line.held(1) == ["Ann: Press 2", "Bo: Press 3"]
    expect tab.is_visible("The turn on Mon, Mar 1 renews it, once it's marked.")
    expect tab.texts(css("#skills .badge")) == ["3 days left", "30 days left"]
  })
}

test "an operator isn't pointed to a turn that would add no time" with scenarios {
  play(() => {
    line = set_up_line()
    line.edit_station(line.press, press => { press.lapse_days = 7 })
    line.sam.send(assigning(1, 1, line.press, line.bo_id))
    line.sam.send(marking(1, 1, line.press, line.bo_id))
    expect line.bo.send(Server.agenda.of_person(none)).skills[0].rescue
      == :claimable(march(2), slot(1, line.press))
  })
}

// Bo's last day at the press is March 4, so these are all the ways that a turn can fall around it.
test "a turn is said to renew, on every screen, exactly when working it adds time" with scenarios {
  (period, day) = (each(1..=4), each(1..=4))
  play(() => {
    line = set_up_line()
    line.edit_station(line.press, press => { press.lapse_days = period })
    cell = line.bo.send(Server.board.of_day(march(day))).rows[0].cells[1]
    choices = line.sam.send(Server.suggestions.for_turn(march(day), slot(2, line.press)))
    var promises: List<Bool> = [
      cell is :claimable(some(_)),
      choices.available.any(it => it.lapses_in is not none),
    ]

    line.bo.send(claiming(day, 2, line.press))
    own = line.bo.send(Server.agenda.of_person(none))
    last_chance = line.bo.send(Server.board.of_day(march(4))).rows[0].cells[3]
    promises.push(own.turns[0].holder.lapses_in is not none)
    promises.push(own.skills[0].rescue is some(:booked(_)))
    promises.push(last_chance is :claimable(none))

    wait(24h * day)
    line.sam.send(marking(day, 2, line.press, line.bo_id))
    adds_time = line.skill(line.bo_id, line.press)?.through != march(4)
    expect promises == List.filled(5, adds_time)
  })
}

test "an operator is told when no turn is left to save a qualification" with scenarios {
  play(() => {
    line = set_up_line()
    wait(72h + 6h)
    expect line.bo.send(Server.agenda.of_person(none)).skills[0].rescue == :no_turn_fits
  })
}

test "an operator can read when a qualification lapsed" with scenarios, test_tabs {
  play(() => {
    line = set_up_line()
    wait(96h)
    expect line.bo.open_tab("/me").texts(css("#skills small"))[0]
      == "Its last day was Thu, Mar 4. It needs a new sign-off from a supervisor."
  })
}

test "an operator is told of the turns that they lose, but not those they give back"
    with scenarios, test_tabs {
  play(() => {
    line = set_up_line()
    for (round, station) in [(1, line.press), (2, line.weld), (3, line.pack)] {
      line.ann.send(claiming(2, round, station))
    }

    line.ann.send(releasing(2, 1, line.press, line.ann_id))
    line.sam.send(releasing(2, 2, line.weld, line.ann_id))
    line.agree_to(consent => Server.stations.retire(line.pack, consent))
    tab = line.ann.open_tab("/me")
    expect tab.has_text(
      css(".alert"),
      "off Weld (Tue, Mar 2, round 2) and Pack (Tue, Mar 2, round 3).",
    )

    line.ann.send(claiming(2, 2, line.weld))
    tab.reload()
    expect tab.has_text(css(".alert"), "off Pack (Tue, Mar 2, round 3).")
  })
}
