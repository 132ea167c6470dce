import test_tabs { css }
import server/scenarios { kill, start, wait }
import ./helpers/requests { assigning, claiming, marking, refusal }
import ./helpers/sample { set_up_line }
import ./helpers/values { booking, march }
import ./main { play }
import ./marks

test "a qualification lapses by itself, and only then can it be signed off again" with scenarios {
  play(() => {
    line = set_up_line()
    expect line.skill(line.bo_id, line.press)?.standing == :lapsing(3)
    wait(72h)
    expect line.sam.send(Server.skills.sign_off(line.bo_id, line.press, march(4))) fails e
      and e.message == "Bo is already qualified. Only a worked turn renews that."
    wait(24h)
    expect line.skill(line.bo_id, line.press)?.standing == :lapsed
    _ = line.sam.send(Server.skills.sign_off(line.bo_id, line.press, march(5)))
    expect line.skill(line.bo_id, line.press)?.standing == :current(30)
  })
}

test "a sign-off needs a supervisor, a real person and station, and a recent day" with scenarios {
  play(() => {
    line = set_up_line()
    expect line.bo.send(Server.skills.sign_off(line.bo_id, line.pack, march(1))) fails e
      and e.kind is :forbidden
    expect line.sam.send(Server.skills.sign_off("nobody", line.pack, march(1))) fails e
      and e.kind is :not_found
    expect line.sam.send(Server.skills.sign_off(line.bo_id, "nowhere", march(1))) fails e
      and e.kind is :not_found
    expect line.sam.send(Server.skills.sign_off(line.bo_id, line.pack, march(2))) fails e
      and e.message == "That day hasn't come yet."
    expect line.sam.send(
      Server.skills.sign_off(line.bo_id, line.pack, days_after(march(1), -31))
    ) fails e and e.message == "That would already have lapsed, after Feb 28."
  })
}

test "only a supervisor withdraws a qualification" with scenarios {
  play(() => {
    line = set_up_line()
    withdrawal = Server.skills.withdraw(none, Seen.of(line.skill(line.bo_id, line.weld) else never))
    expect line.ann.send(withdrawal) fails e and e.kind is :forbidden
    line.sam.send(withdrawal)
    expect line.skill(line.bo_id, line.weld) is none
  })
}

test "a withdrawn qualification that's recorded again keeps its last day, and Sam is told"
    with scenarios, test_tabs {
  play(() => {
    line = set_up_line()
    tab = line.sam.open_tab("/qualifications")
    for label in ["Bo at Press", "Withdraw", "Bo at Press", "Sign off"] { tab.click(label) }
    expect tab.has_text("Bo at Press", "3 days left")
    expect tab.is_visible(
      "Bo is qualified only through Mar 4, the last day of the qualification that was withdrawn. "
        + "Only a worked turn renews it."
    )
    expect refusal(line.bo, claiming(5, 1, line.press)) == "Only qualified through Mar 4."
    tab.close()

    line.withdraw(line.bo_id, line.press)
    line.edit_station(line.press, press => { press.lapse_days = 60 })
    kill()
    start([])
    _ = line.sam.send(Server.skills.sign_off(line.bo_id, line.press, march(1)))
    expect line.skill(line.bo_id, line.press)?.through == march(4)
  })
}

test "a sign-off gives a whole period only once the withdrawn one's last day has passed"
    with scenarios {
  (day, through, is_told) = each((4, march(4), true), (5, days_after(march(31), 4), false))
  play(() => {
    line = set_up_line()
    line.withdraw(line.bo_id, line.press)
    wait(24h * (day - 1))
    notice = line.sam.send(Server.skills.sign_off(line.bo_id, line.press, march(day)))
    expect line.skill(line.bo_id, line.press)?.through == through
    expect (notice is not none) == is_told
  })
}

test "a worked turn outlasts a withdrawal, until its mark is taken back" with scenarios {
  // By March 10, the qualification rests on that turn alone.
  (day, is_told) = each((1, false), (10, true))
  play(() => {
    line = set_up_line()
    line.sam.send(assigning(1, 1, line.press, line.bo_id))
    line.sam.send(marking(1, 1, line.press, line.bo_id))
    line.withdraw(line.bo_id, line.press)
    wait(24h * (day - 1))
    notice = line.sam.send(Server.skills.sign_off(line.bo_id, line.press, march(day)))
    expect line.skill(line.bo_id, line.press)?.through == march(31)
    expect (notice else "").contains("only through Mar 31") == is_told

    worked = Seen.of(booking(1, 1, line.press, line.bo_id, is_worked: true))
    line.sam.send(Server.marks.unmark(none, worked))
    expect line.skill(line.bo_id, line.press)?.through == march(4)
  })
}

test "an earlier date shortens a qualification, and a later one doesn't give the time back"
    with scenarios {
  play(() => {
    line = set_up_line()
    for since in [days_after(march(1), -20), march(1)] {
      line.withdraw(line.ann_id, line.press)
      _ = line.sam.send(Server.skills.sign_off(line.ann_id, line.press, since))
      expect line.skill(line.ann_id, line.press)?.through == march(11)
    }
  })
}

test "the matrix shows each person's time left, and counts what needs attention"
    with scenarios, test_tabs {
  play(() => {
    line = set_up_line()
    tab = line.ann.open_tab("/qualifications")
    expect tab.texts(css("tbody .badge"))
      == ["30 days left", "30 days left", "30 days left", "3 days left", "30 days left"]
    expect tab.texts(css(".stats dd")) == ["5", "1", "0"]
    expect tab.has_text(css(".alert"), "Sign more off for Pack.")
      and not tab.is_visible("Bo at Pack")
    tab.close()

    wait(96h)
    later = line.ann.open_tab("/qualifications")
    expect later.texts(css(".stats dd")) == ["4", "0", "1"]
    expect later.has_text(css(".alert"), "Sign more off for Press and Pack.")
  })
}

test "a supervisor signs someone off from the matrix, and withdraws that"
    with scenarios, test_tabs {
  play(() => {
    line = set_up_line()
    tab = line.sam.open_tab("/qualifications")
    tab.click("Bo at Pack")
    tab.type("Trained on", "2027-03-02")
    tab.click("Sign off")
    expect tab.is_visible("That day hasn't come yet.")
    tab.type("Trained on", "2027-02-20")
    tab.click("Sign off")
    expect tab.has_text("Bo at Pack", "21 days left")
    tab.click("Bo at Pack")
    expect tab.has_text(css("dialog"), "Signed off Feb 20, 2027. Last day: Mar 22, 2027.")
    tab.click("Withdraw")
    expect line.skill(line.bo_id, line.pack) is none and not tab.is_visible("Close")
  })
}
