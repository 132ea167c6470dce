import calls { Edit, Seen }
import test_tabs { css }
import server/scenarios { wait }
import ../share/strain { Limits }
import ./board
import ./helpers/requests { assigning, claiming, marking, refusal }
import ./helpers/sample { set_up_line }
import ./helpers/users { signed_in }
import ./helpers/values { booking, march }
import ./line
import ./main { play }
import ./marks
import ./people
import ./skills

test "a harder rating reopens the later turns that it pushes over, if the supervisor agrees"
    with scenarios, test_tabs {
  play(() => {
    line = set_up_line()
    for (round, station) in [(4, line.pack), (3, line.press), (1, line.press)] {
      line.ann.send(claiming(2, round, station))
    }

    tab = line.sam.open_tab("/stations")
    tab.click("Edit Press")
    tab.type("Wrists", "10")
    tab.click("Save")
    expect tab.is_visible("1 booked turn would no longer fit: Ann at Pack on Mar 2, round 4.")
    tab.click("Go back")
    expect line.strain(2, line.ann_id) == (17, 8, 8) and tab.value("Wrists") == "10"

    tab.click("Save")
    tab.click("Save and reopen")
    expect line.strain(2, line.ann_id) == (20, 6, 2) and not tab.is_visible("Save")
    expect line.held(2) == ["Ann: Press 1", "Ann: Press 3"]
  })
}

test "a supervisor is asked again if a turn is claimed while they decide"
    with scenarios, test_tabs {
  play(() => {
    line = set_up_line()
    line.ann.send(claiming(2, 2, line.weld))
    tab = line.sam.open_tab("/settings")
    tab.type("Shoulders", "8")
    tab.click("Save limits")
    expect tab.is_visible("1 booked turn would no longer fit: Ann at Weld on Mar 2, round 2.")

    line.bo.send(claiming(2, 3, line.weld))
    tab.click("Save and reopen")
    expect line.held(2) == ["Ann: Weld 2", "Bo: Weld 3"]
    expect tab.has_text(css("dialog"), "round 2; Bo at Weld on Mar 2, round 3.")
    tab.click("Save and reopen")
    expect line.held(2) == [] and tab.is_visible("The limits apply from today.")
  })
}

test "agreeing doesn't undo a limit that someone else has saved meanwhile"
    with scenarios, test_tabs {
  play(() => {
    line = set_up_line()
    line.ann.send(claiming(2, 2, line.weld))
    tab = line.sam.open_tab("/settings")
    tab.type("Shoulders", "8")
    tab.click("Save limits")

    was = line.sam.send(Server.line.current()).limits
    _ = signed_in("admin")
      .send(Server.line.set_limits(none, Edit.of(was, Limits { ..was, back: 19 })))
    wait(3s)
    tab.click("Save and reopen")
    expect tab.is_visible("This changed while you were editing.")
      and line.held(2) == ["Ann: Weld 2"]

    tab.click("Save limits")
    tab.click("Save and reopen")
    expect line.sam.send(Server.line.current()).limits
      == Limits { wrists: 20, shoulders: 8, back: 19 }
  })
}

// The claim on `settle` would hold even if every list had the same consent.
test "consent to one list of turns isn't consent to another" {
  agreed = booking(2, 1, "press", "ann")
  other = each(
    booking(3, 1, "press", "ann"),
    booking(2, 2, "press", "ann"),
    booking(2, 1, "weld", "ann"),
    booking(2, 1, "press", "bo"),
  )

  expect consent_to([agreed]) != consent_to([other])
  expect consent_to([agreed]) != consent_to([agreed, other])
}

test "a new rating leaves alone the turns that have started" with scenarios {
  play(() => {
    line = set_up_line()
    for round in [1, 3] { line.sam.send(assigning(1, round, line.press, line.ann_id)) }
    line.edit_station(line.press, press => { press.ratings.wrists = 2 })
    expect line.strain(1, line.ann_id) == (10, 6, 2)
  })
}

test "taking a mark back takes back its renewal, and the turns that rested on that" with scenarios {
  play(() => {
    line = set_up_line()
    line.sam.send(assigning(1, 1, line.press, line.bo_id))
    line.sam.send(marking(1, 1, line.press, line.bo_id))
    for day in [4, 5] { line.bo.send(claiming(day, 1, line.press)) }

    worked = Seen.of(booking(1, 1, line.press, line.bo_id, is_worked: true))
    expect line.bo.send(Server.marks.unmark(none, worked)) fails e and e.kind is :forbidden
    expect refusal(line.sam, Server.marks.unmark(none, worked))
      == "1 booked turn would no longer fit: Bo at Press on Mar 5, round 1."
    line.agree_to(consent => Server.marks.unmark(consent, worked))
    expect line.skill(line.bo_id, line.press)?.through == march(4)
    expect line.held(1) == ["Bo: Press 1"]
      and line.held(4) == ["Bo: Press 1"]
      and line.held(5) == []
  })
}

test "withdrawing a qualification reopens that person's upcoming turns there" with scenarios {
  play(() => {
    line = set_up_line()
    for day in 1..=6 { line.bo.send(claiming(day, 2, line.weld)) }
    line.bo.send(claiming(2, 1, line.press))
    wait(1h)
    seen = Seen.of(line.skill(line.bo_id, line.weld) else never)
    expect (refusal(line.sam, Server.skills.withdraw(none, seen)) else "").ends_with(
      "Mar 4, round 2; and 2 more."
    )
    line.agree_to(consent => Server.skills.withdraw(consent, seen))
    expect line.held(1) == ["Bo: Weld 2"] and line.held(2) == ["Bo: Press 1"]
  })
}

test "a new time zone doesn't end a qualification under a turn that's still to come"
    with scenarios, test_tabs {
  play(() => {
    line = set_up_line()
    for round in [1, 4] { line.bo.send(claiming(4, round, line.press)) }
    wait(74h)

    // It's March 5 in the new zone, but March 4 has begun, and so keeps its rounds.
    usual = schedule.usual_schedule()
    moved = schedule.Schedule { ..usual, time_zone: "Pacific/Kiritimati" }
    _ = line.sam.send(Server.line.set_schedule(none, Edit.of(usual, moved)))
    expect refusal(line.sam, Server.skills.sign_off(line.bo_id, line.press, march(5)))
      == "Bo is already qualified. Only a worked turn renews that."

    wait(5h)
    expect line.skill(line.bo_id, line.press)?.standing == :lapsed
    tab = line.sam.open_tab("/qualifications")
    tab.click("Bo at Press")
    tab.click("Sign off")
    expect line.skill(line.bo_id, line.press)?.since == march(5) and not tab.is_visible("Close")
    expect line.held(4) == ["Bo: Press 1", "Bo: Press 4"]
  })
}

test "someone who leaves keeps their past turns, loses the rest, and can't be booked"
    with scenarios {
  play(() => {
    line = set_up_line()
    for round in [1, 3] { line.sam.send(assigning(1, round, line.weld, line.bo_id)) }
    line.agree_to(consent => Server.people.set_disabled(line.bo_id, true, consent))
    expect line.held(1) == ["Bo: Weld 1"]
    expect refusal(line.sam, assigning(1, 3, line.weld, line.bo_id))
      == "That person is no longer on the crew."
  })
}

test "a retired station stays on past boards, and can be brought back" with scenarios, test_tabs {
  play(() => {
    line = set_up_line()
    for round in [1, 3] { line.sam.send(assigning(1, round, line.weld, line.bo_id)) }
    tab = line.sam.open_tab("/stations")
    tab.click("Edit Weld")
    tab.click("Retire")
    tab.click("Save and reopen")
    expect line.held(1) == ["Bo: Weld 1"]
    expect line.sam.send(Server.board.week(none)).map(it => it.turns) == [9, 8, 8, 8, 8, 8, 8]
    expect refusal(line.bo, claiming(1, 3, line.weld)) == "That station isn't in use."

    tab.click("Restore Weld")
    line.bo.send(claiming(1, 3, line.weld))
  })
}
