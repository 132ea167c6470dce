import test_tabs { css }
import server/scenarios { TestClient, wait }
import ./agenda
import ./helpers/requests { assigning, claiming, refusal, sparing_wrists }
import ./helpers/sample { set_up_line, set_up_trained_line }
import ./helpers/values { march, wrists_up_to }
import ./main { play }
import ./schedule
import ./workloads

fn limits_seen_by(viewer: TestClient, operator_id: Str) -> (Int, Int) {
  load = viewer.send(Server.workloads.of_day(none)).first_where(it => it.id == operator_id)
    else panic("not listed")
  (load.wrists.limit, load.shoulders.limit)
}

test "light duty lowers one person's limits until its last day" with scenarios {
  play(() => {
    line = set_up_line()
    for day in [3, 4] {
      for round in [1, 3] { line.ann.send(claiming(day, round, line.press)) }
    }

    _ = line.agree_to(consent => sparing_wrists(line.ann_id, consent: consent))
    expect line.held(3) == ["Ann: Press 1"] and line.held(4) == ["Ann: Press 1", "Ann: Press 3"]
    too_much = "Wrists would reach 9, and the daily limit is 8."
    expect refusal(line.ann, claiming(3, 2, line.pack)) == too_much
    expect refusal(line.sam, assigning(3, 2, line.pack, line.ann_id)) == too_much
    for round in [1, 3] { line.bo.send(claiming(3, round, line.weld)) }
  })
}

test "light duty never raises a limit, and only its owner and the supervisors see it"
    with scenarios {
  play(() => {
    line = set_up_line()
    expect line.ann.send(sparing_wrists(line.ann_id)) fails e and e.kind is :forbidden
    _ = line.sam.send(sparing_wrists(line.ann_id))
    expect limits_seen_by(line.ann, line.ann_id) == (8, 20)
    expect limits_seen_by(line.sam, line.ann_id) == (8, 20)
    expect limits_seen_by(line.bo, line.ann_id) == (20, 20)

    yesterday = line.sam.send(Server.workloads.of_day(schedule.days_after(march(1), -1)))
    expect yesterday.all(load => load.wrists.limit == 20)
  })
}

test "a past day keeps its light duty when that's extended or ended" with scenarios {
  play(() => {
    line = set_up_line()
    was = line.sam.send(sparing_wrists(line.ann_id)) else never
    line.ann.send(claiming(1, 2, line.press))
    wait(24h)
    changed = each(some(Restriction { ..was, through: march(9) }), none)
    _ = line.sam.send(line.restricting(line.ann_id, changed))
    expect refusal(line.sam, assigning(1, 3, line.weld, line.ann_id))
      == "Wrists would reach 15, and the daily limit is 8."
  })
}

test "a supervisor puts someone on light duty, and ends it" with scenarios, test_tabs {
  play(() => {
    line = set_up_line()
    office = line.sam.open_tab("/crew/{line.ann_id}")
    office.click("Give this person lower daily limits")
    for (label, text) in [
      ("Wrists", "9"), ("Shoulders", "10"), ("Back", "11"), ("Last day", "2027-02-28"),
    ] {
      office.type(label, text)
    }

    office.click("Save")
    expect office.is_visible("That last day has already passed.")
    office.type("Last day", "2027-03-05")
    office.click("Save")

    floor = line.ann.open_tab("/me")
    expect floor.has_text(css(".alert"), "On light duty through Mar 5, 2027.")
    expect floor.texts(css(".summary .figure")) == ["0 of 9", "0 of 10", "0 of 11"]
    expect not floor.is_visible("Light duty")

    office.click("Give this person lower daily limits")
    office.click("Save")
    expect limits_seen_by(line.ann, line.ann_id) == (20, 20)
  })
}

test "a supervisor backs out of light duty that would reopen a turn, and then agrees to it"
    with scenarios, test_tabs {
  play(() => {
    line = set_up_trained_line()
    for round in [1, 3] { line.ann.send(claiming(2, round, line.press)) }
    tab = line.sam.open_tab("/crew/{line.ann_id}")
    tab.click("Give this person lower daily limits")
    for (label, limit) in [("Wrists", "8"), ("Shoulders", "20"), ("Back", "20")] {
      tab.type(label, limit)
    }

    tab.click("Save")
    expect tab.is_visible("Reopen booked turns?")
    expect tab.is_visible("1 booked turn would no longer fit: Ann at Press on Mar 2, round 3.")
    tab.click("Go back")
    expect line.held(2) == ["Ann: Press 1", "Ann: Press 3"] and not tab.is_visible("Saved.")
    expect line.ann.send(Server.agenda.of_person(none)).light_duty is none

    tab.click("Save")
    tab.click("Save and reopen")
    expect line.held(2) == ["Ann: Press 1"] and tab.is_visible("Saved.")
    expect line.ann.send(Server.agenda.of_person(none)).light_duty == wrists_up_to(8)
  })
}
