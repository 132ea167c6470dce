import tasks
import test_tabs
import server/scenarios { anonymous, becomes_true, kill, start, wait }
import ./helpers/requests { assigning, claiming, refusal, releasing }
import ./helpers/sample { set_up_line, set_up_trained_line }
import ./main { play }

test "neither an operator nor a supervisor can book past a limit, which is for one day"
    with scenarios {
  play(() => {
    line = set_up_line()
    line.ann.send(claiming(1, 2, line.press))
    line.ann.send(claiming(1, 3, line.weld))
    too_much = "Wrists would reach 23, and the daily limit is 20."
    expect refusal(line.ann, claiming(1, 4, line.press)) == too_much
    expect refusal(line.sam, assigning(1, 4, line.press, line.ann_id)) == too_much
    line.ann.send(claiming(2, 4, line.press))

    line.ann.send(releasing(1, 3, line.weld, line.ann_id))
    line.ann.send(claiming(1, 4, line.press))
  })
}

test "of two claims and an assignment that race for a turn, just one gets it" with scenarios {
  play(() => {
    line = set_up_line()
    simulate(only: [], () => {
      statuses = tasks.map_index(3, i => match i {
        0 => line.ann.post_call(claiming(1, 2, line.press)).status()
        1 => line.bo.post_call(claiming(1, 2, line.press)).status()
        else => line.sam.post_call(assigning(1, 2, line.press, line.bo_id)).status()
      })

      expect statuses.sorted() == [200, 400, 400]
    })
  })
}

test "one person's claims that race can't pass a limit together" with scenarios {
  play(() => {
    line = set_up_line()
    claims = [claiming(2, 1, line.press), claiming(2, 2, line.weld), claiming(2, 3, line.press)]
    simulate(only: [], () => {
      expect tasks.map_index(3, i => line.ann.post_call(claims[i]).status()).sorted()
        == [200, 200, 400]
    })
  })
}

test "a claim that can't be had says why" with scenarios {
  play(() => {
    line = set_up_line()
    line.bo.send(claiming(1, 2, line.press))
    expect refusal(line.ann, claiming(1, 2, line.press)) == "Bo already has this turn."
    expect refusal(line.bo, claiming(1, 2, line.weld)) == "Already at Press in this round."
    expect refusal(line.bo, claiming(1, 3, line.press))
      == "That would be two rounds in a row at this station."
    expect refusal(line.bo, claiming(1, 3, line.pack)) == "Not qualified for this station."
    expect refusal(line.bo, claiming(4, 1, line.press)) is none
    expect refusal(line.bo, claiming(5, 1, line.press)) == "Only qualified through Mar 4."
    expect refusal(line.bo, claiming(1, 1, line.weld))
      == "That round has started. Ask your supervisor."
    expect refusal(line.bo, claiming(15, 1, line.weld)) is none
    expect refusal(line.bo, claiming(16, 1, line.weld)) == "Turns open 14 days ahead."
    expect refusal(line.bo, claiming(2, 5, line.weld)) == "That day has no such round."
    expect refusal(line.bo, claiming(2, 1, "nowhere")) == "That station isn't in use."
    expect line.bo.send(assigning(2, 1, line.weld, line.ann_id)) fails e and e.kind is :forbidden
    expect anonymous().send(claiming(2, 1, line.weld)) fails e and e.kind is :signed_out
  })
}

test "a supervisor can enter a turn up to a week late" with scenarios {
  play(() => {
    line = set_up_line()
    wait(24h * 8)
    expect refusal(line.sam, assigning(2, 1, line.weld, line.ann_id)) is none
    expect refusal(line.sam, assigning(1, 1, line.weld, line.ann_id))
      == "Turns can be entered up to 7 days late."
  })
}

test "an operator gives back only their own turn, and only until it starts" with scenarios {
  play(() => {
    line = set_up_line()
    line.ann.send(claiming(1, 2, line.press))
    giving_back = releasing(1, 2, line.press, line.ann_id)
    expect refusal(line.bo, giving_back) == "That isn't your turn."
    wait(15m)
    expect refusal(line.ann, giving_back) == "That round has started. Ask your supervisor."
    line.sam.send(giving_back)

    // A screen that still shows Ann can't take Bo off.
    line.sam.send(assigning(1, 2, line.press, line.bo_id))
    expect line.sam.send(giving_back) fails e and e.code == "changed_elsewhere"
  })
}

test "an operator who gives back a turn that they've been taken off is told so"
    with scenarios, test_tabs {
  play(() => {
    line = set_up_trained_line()
    line.ann.send(claiming(2, 1, line.press))
    tab = line.ann.open_tab("/me")
    tab.set_network(:offline)  // so that it still shows the turn as hers
    line.sam.send(releasing(2, 1, line.press, line.ann_id))
    tab.click("Give back Tue, Mar 2, round 1")
    tab.set_network(:ok)
    expect becomes_true(20s, () => tab.screen().contains("Nobody has that turn any more."))
  })
}

test "a claim outlasts a crash, and sending it again isn't taken for a rival's" with scenarios {
  play(() => {
    line = set_up_line()
    same_call = line.ann.with_header("idempotency-key", "first-claim")
    _ = simulate(() => same_call.post_call(claiming(2, 2, line.press)))
    same_call.send(claiming(2, 2, line.press))
    kill()
    start([])
    expect refusal(line.bo, claiming(2, 2, line.press)) == "Ann already has this turn."
  })
}
