import tasks
import test_tabs { css }
import server/scenarios { kill, start, wait }
import ./agenda
import ./board
import ./helpers/requests { assigning, away, claiming, marking, refusal, setting }
import ./helpers/sample { Line, set_up_line, set_up_trained_line }
import ./helpers/values { booking, days, march, slot }
import ./main { play }
import ./marks
import ./people
import ./schedule { hours }
import ./suggestions
import ./turns

test "a supervisor records, changes and removes absences, which may overlap" with scenarios {
  play(() => {
    line = set_up_line()
    for span in [days(2, 9), days(8, 12)] { _ = line.sam.send(away(line.bo_id, span)) }
    kill()
    start([])
    expect line.absences_of(line.bo_id).map(it => it.span) == [days(8, 12), days(2, 9)]
    expect line.absences_of(line.ann_id) == []

    stale = line.removing(line.bo_id)
    _ = line.sam.send(line.changing(line.bo_id, days(8, 10)))
    expect line.absences_of(line.bo_id).map(it => it.span) == [days(8, 10), days(2, 9)]
    expect line.sam.send(stale) fails e and e.code == "changed_elsewhere"

    line.sam.send(line.removing(line.bo_id))
    expect line.absences_of(line.bo_id).map(it => it.span) == [days(2, 9)]
    expect refusal(line.sam, stale) == "That absence has been removed."
    expect refusal(line.sam, away("nobody", days(2, 2))) == "There's no such person."
  })
}

test "an operator can't record, change or remove an absence, even their own" with scenarios {
  play(() => {
    line = set_up_line()
    _ = line.sam.send(away(line.bo_id, days(2, 3)))
    for operator in [line.ann, line.bo] {
      expect operator.send(away(line.bo_id, days(5, 5))) fails e and e.kind is :forbidden
      expect operator.send(line.changing(line.bo_id, days(5, 5))) fails e and e.kind is :forbidden
      expect operator.send(line.removing(line.bo_id)) fails e and e.kind is :forbidden
    }
  })
}

const too_far = "Choose a day from 7 days back to 365 days ahead."

test "an absence is refused if it's backward, too far off or at a round that isn't there"
    with scenarios {
  play(() => {
    line = set_up_line()
    cases: List<(Span, Text?)> = [
      (days(3, 2), "That ends before it begins."),
      (Span { ..days(2, 2), first_round: 3, last_round: 2 }, "That ends before it begins."),
      (Span { ..days(2, 2), first_round: 4, last_round: 4 }, none),
      (Span { ..days(2, 3), first_round: 3, last_round: 2 }, none),
      (Span { ..days(2, 3), first_round: 5 }, "Mar 2 has no round 5."),
      (Span { ..days(2, 3), last_round: 5 }, "Mar 3 has no round 5."),
      (days(-6, 366), none),
      (days(-7, 2), too_far),
      (days(2, 367), too_far),
    ]
    for (span, told) in cases { expect refusal(line.sam, away(line.bo_id, span)) == told }
  })
}

test "an absence that began long ago can be changed at its other end, or removed" with scenarios {
  play(() => {
    line = set_up_line()
    _ = line.sam.send(away(line.bo_id, days(2, 25)))
    wait(24h * 19)
    expect refusal(line.sam, line.changing(line.bo_id, days(3, 25))) == too_far
    expect refusal(line.sam, line.changing(line.bo_id, days(2, 12))) == too_far
    _ = line.sam.send(line.changing(line.bo_id, days(2, 13)))
    wait(24h)
    line.sam.send(line.removing(line.bo_id))
  })
}

test "the supervisor is told which qualifications have their last day within an absence"
    with scenarios {
  play(() => {
    line = set_up_trained_line(bo_at_press: 20)
    told = "Qualifications whose last day is within this absence: Press (Mar 20)"
    expect line.sam.send(away(line.bo_id, days(8, 26))) == "{told}."
    expect line.sam.send(line.changing(line.bo_id, days(20, 31)))
      == "{told}, Weld (Mar 31), Pack (Mar 31)."
    expect line.sam.send(line.changing(line.bo_id, days(21, 30))) is none
    expect line.sam.send(away(line.ann_id, days(8, 26))) is none
  })
}

// ## Turns

const is_away = "Away for this round."

test "an absence reopens upcoming turns if the supervisor agrees, and leaves a started one"
    with scenarios {
  play(() => {
    line = set_up_trained_line()
    for (day, round, station) in [
      (1, 1, line.press),
      (1, 2, line.pack),
      (2, 1, line.weld),
      (3, 1, line.weld),
    ] {
      line.sam.send(assigning(day, round, station, line.ann_id))
    }

    expect refusal(line.sam, away(line.ann_id, days(1, 2)))
      == "2 booked turns would no longer fit: Ann at Pack on Mar 1, round 2; Ann at Weld on Mar 2, round 1."
    expect line.absences_of(line.ann_id) == [] and line.held(2) == ["Ann: Weld 1"]

    _ = line.agree_to(consent => away(line.ann_id, days(1, 2), consent: consent))
    left = [1, 2, 3].flat_map(day => line.held(day))
    expect left == ["Ann: Press 1", "Ann: Weld 1"] and line.held(2) == []
    expect line.strain(1, line.ann_id) == (8, 3, 1)
    expect line.ann.send(Server.agenda.of_person(none)).lost_turns.map(it => (it.date, it.station))
      == [(march(1), "Pack"), (march(2), "Weld")]

    planned = line.plan(2)
    expect not planned.is_empty() and planned.all(it => it.operator_id == line.bo_id)
    choices = line.sam.send(Server.suggestions.for_turn(march(2), slot(1, line.weld)))
    expect choices.unavailable.map(it => (it.name, it.reason)) == [("Ann", is_away)]

    line.sam.send(line.removing(line.ann_id))
    expect [1, 2, 3].flat_map(day => line.held(day)) == left
    line.ann.send(claiming(2, 1, line.weld))
  })
}

test "an absence that begins and ends at a round rules out just those between" with scenarios {
  play(() => {
    line = set_up_trained_line()
    _ = line.sam.send(away(line.bo_id, Span { ..days(2, 3), first_round: 3, last_round: 1 }))
    kill()
    start([])
    for (day, round) in [(2, 3), (2, 4), (3, 1)] {
      expect refusal(line.bo, claiming(day, round, line.weld)) == is_away
      expect refusal(line.sam, assigning(day, round, line.weld, line.bo_id)) == is_away
      expect line.bo.send(Server.board.of_day(march(day))).rows[1].cells[round - 1]
        == :blocked("You're away", is_away)
    }

    for day in [2, 3] { line.bo.send(claiming(day, 2, line.pack)) }
    wait(72h)
    expect refusal(line.sam, assigning(2, 4, line.weld, line.bo_id)) == is_away
  })
}

test "with new rounds an absence keeps its numbers, and a whole day stays whole" with scenarios {
  play(() => {
    line = set_up_trained_line()
    _ = line.sam.send(away(line.ann_id, days(2, 2)))
    _ = line.sam.send(away(line.bo_id, Span { ..days(2, 2), last_round: 4 }))
    line.set_rounds(schedule.usual_schedule().rounds + [hours("16:15", "18:00")])
    expect refusal(line.ann, claiming(2, 5, line.weld)) == is_away
    expect refusal(line.bo, claiming(2, 4, line.pack)) == is_away
    line.bo.send(claiming(2, 5, line.weld))

    // It can still be changed once its last round has gone.
    line.set_rounds([hours("07:00", "09:00")])
    _ = line.sam.send(line.changing(line.bo_id, Span { ..days(1, 2), last_round: 4 }))
  })
}

test "a night shift's round after midnight goes by the day on which it began" with scenarios {
  play(() => {
    line = set_up_trained_line()
    line.set_rounds([hours("22:00", "01:00"), hours("01:30", "06:00")])
    _ = line.sam.send(away(line.bo_id, days(2, 2)))
    line.bo.send(claiming(1, 2, line.weld))
    expect refusal(line.bo, claiming(2, 2, line.weld)) == is_away
  })
}

test "an absence can't take in a turn that's marked as worked, however long ago" with scenarios {
  play(() => {
    line = set_up_trained_line()
    line.sam.send(assigning(1, 1, line.weld, line.bo_id))
    line.sam.send(marking(1, 1, line.weld, line.bo_id))
    told = "That would rule out what's marked as worked: Bo at Weld on Mar 1, round 1."
    expect refusal(line.sam, away(line.bo_id, days(1, 1))) == told
    expect refusal(line.sam, setting(1, :closed)) == told
    _ = line.sam.send(away(line.ann_id, days(1, 1)))
    _ = line.sam.send(away(line.bo_id, Span { ..days(1, 1), first_round: 2 }))
    wait(24h * 20)
    expect refusal(line.sam, line.changing(line.bo_id, days(1, 1))) == told
  })
}

test "a started turn that's ruled out is flagged, and can't be marked until it no longer is"
    with scenarios {
  play(() => {
    line = set_up_trained_line(ann_at_press: 4)
    line.sam.send(assigning(1, 1, line.press, line.ann_id))
    line.sam.send(assigning(1, 1, line.weld, line.bo_id))
    _ = line.sam.send(away(line.ann_id, days(1, 1)))
    expect line.bo.send(Server.board.of_day(none)).rows[0].cells[0] is :held(holder)
      and holder.ruled_out == :away
      and holder.lapses_in is none
    expect refusal(line.sam, marking(1, 1, line.press, line.ann_id))
      == "Ann is away for round 1, so that can't be marked as worked."

    whole_round = [booking(1, 1, line.press, line.ann_id), booking(1, 1, line.weld, line.bo_id)]
    line.sam.send(Server.marks.mark_worked(march(1), Seen.of(whole_round)))
    left = line.sam.send(Server.marks.waiting()).flat_map(round => round.turns)
    expect left.map(it => (it.holder.name, it.holder.ruled_out)) == [("Ann", some(:away))]
    expect line.skill(line.ann_id, line.press)?.through == march(4)

    _ = line.sam.send(line.changing(line.ann_id, Span { ..days(1, 1), first_round: 2 }))
    line.sam.send(marking(1, 1, line.press, line.ann_id))
    expect line.skill(line.ann_id, line.press)?.through == march(31)
  })
}

fn shown_away(line: Line, day: Int) -> List<(Text, List<RoundNumber>)> {
  line.ann.send(Server.board.of_day(march(day))).away.map(it => (it.name, it.rounds))
}

test "a day's board lists who is away for which rounds, and leavers only on past days"
    with scenarios {
  play(() => {
    line = set_up_trained_line()
    _ = line.sam.send(away(line.bo_id, Span { ..days(2, 3), first_round: 3, last_round: 1 }))
    _ = line.sam.send(away(line.bo_id, Span { ..days(3, 3), first_round: 4 }))
    _ = line.sam.send(away(line.ann_id, days(3, 3)))
    expect shown_away(line, 1) == [] and shown_away(line, 2) == [("Bo", [3, 4])]
    expect shown_away(line, 3) == [("Ann", [1, 2, 3, 4]), ("Bo", [1, 4])]

    wait(48h)
    line.sam.send(Server.people.set_disabled(line.bo_id, true))
    expect shown_away(line, 2) == [("Bo", [3, 4])]
      and shown_away(line, 3) == [("Ann", [1, 2, 3, 4])]
  })
}

test "a supervisor whose plan is overtaken by an absence is told why" with scenarios {
  play(() => {
    line = set_up_trained_line()
    planned = line.plan(2)
    _ = line.sam.send(away(line.bo_id, days(2, 2)))
    expect refusal(line.sam, Server.turns.assign_all(march(2), planned))
      == "Bo is away for round 1, so nothing was booked. Check the new suggestions."
    expect line.held(2) == []
  })
}

test "of a claim and an absence that race, one is refused, or the supervisor is asked"
    with scenarios {
  play(() => {
    line = set_up_trained_line()
    simulate(only: [], () => {
      told = tasks.map_index(2, i => if i == 0 {
        refusal(line.ann, claiming(3, 1, line.pack))
      } else {
        refusal(line.sam, away(line.ann_id, days(3, 3)))
      })

      if told[0] is none {
        expect told[1] == "1 booked turn would no longer fit: Ann at Pack on Mar 3, round 1."
        expect line.held(3) == ["Ann: Pack 1"] and line.absences_of(line.ann_id) == []
      } else {
        expect told[0] == is_away and told[1] is none and line.held(3) == []
      }
    })
  })
}

// ## Through the page

test "a supervisor records an absence, is asked about its turns, and changes and removes it"
    with scenarios, test_tabs {
  play(() => {
    line = set_up_trained_line(ann_at_press: 2)
    line.sam.send(assigning(1, 1, line.press, line.ann_id))
    line.ann.send(claiming(2, 1, line.weld))
    tab = line.sam.open_tab("/crew/{line.ann_id}")
    expect tab.is_visible("None are recorded.")
    tab.click("Record an absence")
    for (last_day, told) in [
      ("2027-02-28", "That ends before it begins."),
      ("2028-03-01", too_far),
    ] {
      tab.type("Last day", last_day)
      tab.click("Save absence")
      expect tab.is_visible(told)
    }

    tab.type("Last day", "2027-03-02")
    tab.click("Save absence")
    expect tab.is_visible("1 booked turn would no longer fit: Ann at Weld on Mar 2, round 1.")
    tab.click("Go back")
    expect line.absences_of(line.ann_id) == [] and tab.value("Last day") == "2027-03-02"
    tab.click("Save absence")
    tab.click("Save and reopen")
    expect tab.is_visible("Qualifications whose last day is within this absence: Press (Mar 2).")
    expect tab.texts(css("#turns .badge")) == ["Ruled out: away"] and not tab.is_visible("Cancel")

    tab.click("Change Mar 1, 2027 – Mar 2, 2027")
    tab.type("From round", "2")
    tab.type("Through round", "3")
    tab.click("Save absence")
    expect line.absences_of(line.ann_id)[0].span
      == Span { ..days(1, 2), first_round: 2, last_round: 3 }
    expect tab.texts(css("#turns .badge")) == ["Not marked yet"]

    tab.click("Remove Mar 1, 2027 from round 2 – Mar 2, 2027 through round 3")
    tab.click(css("dialog button", text: "Remove"))
    expect tab.is_visible("None are recorded.") and line.held(2) == []
  })
}

test "a coworker reads when someone is away, on the board and on their page"
    with scenarios, test_tabs {
  play(() => {
    line = set_up_trained_line()
    _ = line.sam.send(away(line.bo_id, Span { ..days(2, 3), first_round: 3, last_round: 1 }))
    _ = line.sam.send(away(line.ann_id, days(3, 3)))
    whole = "Mar 2, 2027 from round 3 – Mar 3, 2027 through round 1"
    tab = line.ann.open_tab("/")
    expect tab.count(css("#away")) == 0
    tab.visit("/?date=2027-03-02")
    expect tab.texts(css("#away .when")) == ["Rounds 3 and 4 {whole}"]
    tab.visit("/?date=2027-03-03")
    expect tab.texts(css("#away .person > :last-child")) == ["Ann", "Bo"]
    expect tab.texts(css("#away .when")) == ["All day Mar 3, 2027", "Round 1 {whole}"]
    expect tab.texts(css("#board .words")) == List.filled(12, Text("Open You're away"))

    tab.visit("/crew/{line.bo_id}")
    expect tab.texts(css("#absences li")) == [whole] and tab.count(css("main button")) == 0
  })
}

test "a flagged turn is skipped when its round is marked, and can be taken off"
    with scenarios, test_tabs {
  play(() => {
    line = set_up_trained_line()
    line.ann.send(claiming(1, 2, line.press))
    line.bo.send(claiming(1, 2, line.weld))
    wait(1h)
    _ = line.sam.send(away(line.ann_id, days(1, 1)))
    tab = line.sam.open_tab("/crew/{line.ann_id}")
    expect tab.texts(css(".whereabouts > div"))[0] == "Now No turn"
    tab.visit("/")
    expect tab.texts(css(".held .words")) == ["Ann Ruled out: away", "Bo To be marked"]

    tab.visit("/marking")
    expect tab.texts(css("li .badge")) == ["Ruled out: away"] and tab.is_disabled("Ann worked it")
    tab.click("All worked on Mar 1, round 2")
    expect tab.texts(css(".who")) == ["Ann Press"]
      and tab.is_disabled("All worked on Mar 1, round 2")
    tab.click("Ann didn't work it")
    tab.click("Take off")
    expect line.held(1) == ["Bo: Weld 2"]
      and tab.is_visible("Every turn that has started is marked.")
  })
}
