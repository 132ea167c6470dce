// A turn that's entered late counts for the ratings that its station had when its round started.
import test_tabs { css }
import server/scenarios { kill, start, wait }
import ../share/strain { Rating }
import ./main { play }
import ./people { invited }
import ./sample { Line, assigning, refusal, set_up_line, slot }
import ./schedule { march }
import ./skills
import ./suggestions

fn rate_press(line: Line, wrists: Rating) {
  line.edit_station(line.press, press => { press.ratings.wrists = wrists })
}

test "a station that's made easier makes no room in a day that's over" with scenarios {
  play(() => {
    line = set_up_line()
    line.sam.send(assigning(1, 1, line.press, line.ann_id))
    line.sam.send(assigning(1, 2, line.weld, line.ann_id))
    wait(24h)
    rate_press(line, 2)

    too_much = "Wrists would reach 23, and the daily limit is 20."
    expect refusal(line.sam, assigning(1, 3, line.press, line.ann_id)) == too_much
    choices = line.sam.send(Server.suggestions.for_turn(march(1), slot(3, line.press)))
    expect choices.unavailable.map(it => (it.name, it.reason)) == [("Ann", too_much)]
    expect choices.available.map(it => (it.workload.name, it.workload.wrists.total)) == [("Bo", 8)]

    line.sam.send(assigning(1, 3, line.press, line.bo_id))
    expect line.strain(1, line.bo_id) == (8, 3, 1)
  })
}

test "each round of a day has its own ratings, after a restart too" with scenarios {
  play(() => {
    line = set_up_line()
    (_, cy_id) = invited("Cy")
    _ = line.sam.send(Server.skills.sign_off(cy_id, line.press, march(1)))
    wait(23h)
    rate_press(line, 2)
    wait(2h)
    rate_press(line, 10)
    kill()
    start([])
    wait(2h)

    crew = [line.ann_id, line.bo_id, cy_id]
    for index, id in crew { line.sam.send(assigning(2, index + 1, line.press, id)) }
    expect crew.map(id => line.strain(2, id).0) == [8, 2, 10]
  })
}

test "a round from before a station was added gets its first ratings" with scenarios {
  play(() => {
    line = set_up_line()
    rate_press(line, 2)
    rate_press(line, 5)
    line.sam.send(assigning(1, 1, line.press, line.ann_id))
    expect line.strain(1, line.ann_id) == (8, 3, 1)
  })
}

test "a turn's dialog shows the ratings that it counts for" with scenarios, test_tabs {
  play(() => {
    line = set_up_line()
    rate_press(line, 2)
    tab = line.sam.open_tab("/")
    for (label, wrists) in [("Fill Press, round 1", 8), ("Fill Press, round 2", 2)] {
      tab.click(label)
      expect tab.texts(css("dialog .chips span")) == ["W {wrists}", "S 3", "B 1"]
      expect tab.texts(css(".choices .figure"))[0] == "{wrists} of 20"
      tab.click("Close")
    }

    for label in ["Fill Press, round 1", "Book Ann", "Press, round 1: Ann"] { tab.click(label) }
    expect tab.texts(css("dialog .chips span")) == ["W 8", "S 3", "B 1"]
  })
}
