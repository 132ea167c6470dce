// A turn that's entered late counts for the ratings that its station had when its round started.
import calls { Edit }
import test_tabs { css }
import server/scenarios { kill, start, wait }
import ../share/strain { Rating }
import ./helpers/requests { assigning, claiming, refusal }
import ./helpers/sample { Line, set_up_line }
import ./helpers/users { invited }
import ./helpers/values { march, slot }
import ./line
import ./main { play }
import ./marks
import ./schedule { Schedule, usual_schedule }
import ./skills
import ./suggestions

fn rate_press(line: Line, wrists: Rating) {
  line.edit_station(line.press, press => { press.ratings.wrists = wrists })
}

test "a station that's made easier makes no room in a day that's over" with scenarios {
  play(() => {
    line = set_up_line()
    line.sam.send(assigning(1, 1, line.press, line.ann_id))
    line.sam.send(assigning(1, 2, line.weld, line.ann_id))
    wait(24h)
    rate_press(line, 2)

    too_much = "Wrists would reach 23, and the daily limit is 20."
    expect refusal(line.sam, assigning(1, 3, line.press, line.ann_id)) == too_much
    choices = line.sam.send(Server.suggestions.for_turn(march(1), slot(3, line.press)))
    expect choices.unavailable.map(it => (it.name, it.reason)) == [("Ann", too_much)]
    expect choices.available.map(it => (it.workload.name, it.workload.wrists.total)) == [("Bo", 8)]

    line.sam.send(assigning(1, 3, line.press, line.bo_id))
    expect line.strain(1, line.bo_id) == (8, 3, 1)
  })
}

test "each round of a day has its own ratings, after a restart too" with scenarios {
  play(() => {
    line = set_up_line()
    (_, cy_id) = invited("Cy")
    _ = line.sam.send(Server.skills.sign_off(cy_id, line.press, march(1)))
    wait(23h)
    rate_press(line, 2)
    wait(2h)
    rate_press(line, 10)
    kill()
    start([])
    wait(2h)

    crew = [line.ann_id, line.bo_id, cy_id]
    for index, id in crew { line.sam.send(assigning(2, index + 1, line.press, id)) }
    expect crew.map(id => line.strain(2, id).0) == [8, 2, 10]
  })
}

test "a round from before a station was added gets its first ratings" with scenarios {
  play(() => {
    line = set_up_line()
    rate_press(line, 2)
    rate_press(line, 5)
    line.sam.send(assigning(1, 1, line.press, line.ann_id))
    expect line.strain(1, line.ann_id) == (8, 3, 1)
  })
}

test "a turn that new rounds move into the past gets the ratings of its new start" with scenarios {
  play(() => {
    line = set_up_line()
    for (round, station) in [(2, line.press), (3, line.weld)] {
      line.ann.send(claiming(1, round, station))
    }

    line.bo.send(claiming(1, 4, line.weld))
    rate_press(line, 2)
    line.ann.send(claiming(1, 4, line.press))
    expect line.strain(1, line.ann_id).0 == 11

    // It's 6 p.m. in Tokyo, so all of those rounds were over before the press was made easier.
    change = Edit.of(usual_schedule(), Schedule { ..usual_schedule(), time_zone: "Asia/Tokyo" })
    expect refusal(line.sam, Server.line.set_schedule(none, change))
      == "1 booked turn would no longer fit: Ann at Press on Mar 1, round 4."
    _ = line.agree_to(consent => Server.line.set_schedule(consent, change))
    expect line.strain(1, line.ann_id).0 == 15
    expect line.sam.send(Server.marks.waiting_count()) == 3
  })
}

test "a turn's dialog shows the ratings that it counts for" with scenarios, test_tabs {
  play(() => {
    line = set_up_line()
    rate_press(line, 2)
    tab = line.sam.open_tab("/")
    for (label, wrists) in [("Fill Press, round 1", 8), ("Fill Press, round 2", 2)] {
      tab.click(label)
      expect tab.texts(css("dialog .chips span")) == ["W {wrists}", "S 3", "B 1"]
      expect tab.texts(css(".choices .figure"))[0] == "{wrists} of 20"
      tab.click("Close")
    }

    for label in ["Fill Press, round 1", "Book Ann", "Press, round 1: Ann"] { tab.click(label) }
    expect tab.texts(css("dialog .chips span")) == ["W 8", "S 3", "B 1"]
  })
}
