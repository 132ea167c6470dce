import test_tabs { becomes_true, css }
import server/scenarios { wait }
import ./account
import ./helpers/requests { assigning, claiming, marking, refusal }
import ./helpers/sample { Line, set_up_line, set_up_trained_line }
import ./helpers/users { signed_in }
import ./helpers/values { booking, march }
import ./main { play }
import ./skills

test "a turn renews nothing until it's marked, and then counts from the day it was worked"
    with scenarios {
  play(() => {
    line = set_up_line()
    line.bo.send(claiming(3, 1, line.press))
    expect line.skill(line.bo_id, line.press)?.through == march(4)
    wait(24h * 5)
    expect line.skill(line.bo_id, line.press)?.standing == :lapsed

    line.sam.send(marking(3, 1, line.press, line.bo_id))
    expect line.skill(line.bo_id, line.press)?.through == Date.of(2027, 4, 2)
    expect line.skill(line.bo_id, line.weld)?.through == march(31)
    expect line.skill(line.ann_id, line.press)?.through == march(31)
  })
}

test "marking an older turn doesn't shorten what a newer one gave" with scenarios {
  play(() => {
    line = set_up_line()
    for day in [2, 3] { line.bo.send(claiming(day, 1, line.press)) }
    wait(48h)
    for day in [3, 2] { line.sam.send(marking(day, 1, line.press, line.bo_id)) }
    expect line.skill(line.bo_id, line.press)?.through == Date.of(2027, 4, 2)
  })
}

test "only a supervisor marks a turn, once it has started, for the person they saw" with scenarios {
  play(() => {
    line = set_up_line()
    line.bo.send(claiming(1, 2, line.press))
    expect refusal(line.sam, marking(1, 2, line.press, line.bo_id))
      == "That round hasn't started yet."
    wait(15m)
    expect line.bo.send(marking(1, 2, line.press, line.bo_id)) fails e and e.kind is :forbidden
    expect line.sam.send(marking(1, 2, line.press, line.ann_id)) fails e
      and e.code == "changed_elsewhere"
    expect line.skill(line.bo_id, line.press)?.through == march(4)

    line.sam.send(marking(1, 2, line.press, line.bo_id))
    worked = Seen.of(booking(1, 2, line.press, line.bo_id, is_worked: true))
    expect refusal(line.sam, Server.turns.release(worked)) == "That turn has been marked as worked."
  })
}

test "marking a turn doesn't bring back a qualification that was withdrawn" with scenarios {
  play(() => {
    line = set_up_line()
    line.sam.send(assigning(1, 1, line.press, line.bo_id))
    line.sam.send(
      Server.skills.withdraw(none, Seen.of(line.skill(line.bo_id, line.press) else never))
    )
    line.sam.send(marking(1, 1, line.press, line.bo_id))
    expect line.skill(line.bo_id, line.press) is none
  })
}

test "a supervisor records that someone stood in, and only they are renewed"
    with scenarios, test_tabs {
  play(() => {
    line = set_up_line()
    line.bo.send(claiming(2, 1, line.press))
    wait(24h)
    tab = line.sam.open_tab("/")
    for label in [
      "Press, round 1: Bo",
      "Bo didn't work it",
      "Take off",
      "Book Ann",
      "Press, round 1: Ann",
      "Ann worked it",
    ] {
      tab.click(label)
    }

    expect line.skill(line.ann_id, line.press)?.through == Date.of(2027, 4, 1)
    expect line.skill(line.bo_id, line.press)?.through == march(4)

    tab.click("Press, round 1: Ann")
    tab.click("Take back the mark")
    expect line.skill(line.ann_id, line.press)?.through == march(31)
  })
}

test "a supervisor works through the rounds that wait to be marked" with scenarios, test_tabs {
  play(() => {
    line = set_up_line()
    for (day, round) in [(1, 4), (2, 1), (2, 3)] { line.ann.send(claiming(day, round, line.weld)) }
    line.bo.send(claiming(2, 1, line.press))
    wait(24h)
    tab = line.sam.open_tab("/marking")
    expect tab.texts(css("h2")) == ["Mar 1, round 4", "Mar 2, round 1"]
    expect tab.texts(css(".who")) == ["Ann Weld", "Bo Press", "Ann Weld"]
    expect tab.texts(css(".nav-count")) == ["3"] and tab.count(css("li .badge")) == 1

    tab.click("All worked on Mar 2, round 1")
    expect tab.texts(css(".nav-count")) == ["1"]
    expect line.skill(line.bo_id, line.press)?.through == Date.of(2027, 4, 1)
    expect line.skill(line.ann_id, line.weld)?.through == Date.of(2027, 4, 1)
    tab.click("Ann didn't work it")
    tab.click("Take off")
    expect tab.is_visible("Every turn that has started is marked.") and line.held(1) == []
  })
}

test "a station's new period applies to later renewals, and takes away no time" with scenarios {
  play(() => {
    line = set_up_line()
    line.edit_station(line.press, press => { press.lapse_days = 10 })
    wait(1h)
    for (round, id) in [(1, line.bo_id), (2, line.ann_id)] {
      line.sam.send(assigning(1, round, line.press, id))
      line.sam.send(marking(1, round, line.press, id))
    }

    expect line.skill(line.bo_id, line.press)?.through == march(11)
    expect line.skill(line.ann_id, line.press)?.through == march(31)
  })
}

// ## "All worked"

const all_worked = "All worked on Mar 1, round 1"

// Ann has the press in today's first round, and Bo the welder.
fn set_up_round() -> Line {
  line = set_up_trained_line()
  line.sam.send(assigning(1, 1, line.press, line.ann_id))
  line.sam.send(assigning(1, 1, line.weld, line.bo_id))
  line
}

fn worked_today(line: Line) -> List<Text> {
  cells = line.sam.send(Server.board.of_day(march(1))).rows.flat_map(row => row.cells)
  cells.filter_map(cell => {
    if cell is :held(holder) and holder.booking.is_worked { copy holder.name } else { none }
  })
}

test "a supervisor marks one turn, and then the rest of its round with one press"
    with scenarios, test_tabs {
  play(() => {
    line = set_up_round()
    tab = line.sam.open_tab("/marking")
    tab.click("Ann worked it")
    expect tab.texts(css(".who")) == ["Bo Weld"]
    wait(each(5s, 0s))
    tab.click(all_worked)
    expect worked_today(line) == ["Ann", "Bo"] and not tab.screen().contains("has changed")
  })
}

test "a turn that someone else has just entered isn't marked with its round"
    with scenarios, test_tabs {
  play(() => {
    line = set_up_round()
    tab = line.sam.open_tab("/marking")
    is_shown = each(false, true)
    if not is_shown { tab.set_network(:offline) }
    admin = signed_in("admin")
    admin_id = admin.send(Server.account.me()).id
    _ = admin.send(Server.skills.sign_off(admin_id, line.pack, march(1)))
    admin.send(assigning(1, 1, line.pack, admin_id))
    wait(2s)
    expect tab.count(css(".who")) == if is_shown { 3 } else { 2 }

    // If it has appeared, the supervisor may not have noticed, so the first press is stopped.
    tab.click(all_worked)
    tab.set_network(:ok)
    wait(20s)
    expect worked_today(line) == if is_shown { [] } else { ["Ann", "Bo"] }
    expect tab.screen().contains("has changed") == is_shown
  })
}

type Verdict = worked | not_worked | left_for_later
type Network = fast | late_request | late_reply | lost_reply
type Pause = no_pause | until_it_goes | five_seconds
data Press { verdict: Verdict, network: Network, pause: Pause }

test "after any marks and removals of one's own, however slow, one press marks the rest" (
  presses: [Press; 2],
) with scenarios, test_tabs {
  set_time_limit(5m)
  play(() => {
    line = set_up_round()
    sam_id = line.sam.send(Server.account.me()).id
    _ = line.sam.send(Server.skills.sign_off(sam_id, line.pack, march(1)))
    line.sam.send(assigning(1, 1, line.pack, sam_id))
    tab = line.sam.open_tab("/marking")
    var expected = List<Text>()
    for i, name in ["Ann", "Bo"] {
      Press { verdict, network, pause } = presses[i]
      if verdict is not :not_worked { expected.push(name) }
      if verdict is :left_for_later { continue }

      if verdict is :not_worked { tab.click("{name} didn't work it") }
      tab.set_network(match network {
        :fast => :ok
        :late_request => :late_request(3s)
        :late_reply => :late_reply(3s)
        :lost_reply => :lost_reply(1)
      })

      tab.click(if verdict is :worked { "{name} worked it" } else { "Take off" })
      match pause {
        :no_pause => {}
        :until_it_goes => expect becomes_true(30s, () => not tab.is_visible("{name} worked it"))
        :five_seconds => wait(5s)
      }
    }

    tab.click(all_worked)
    expect becomes_true(30s, () => tab.count(css(".who")) == 0)
    wait(10s)  // A repeat may still be on its way.
    expect worked_today(line) == expected + ["Sam"] and not tab.screen().contains("has changed")
  })
}
