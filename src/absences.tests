import calls { ExportCall }
import server/scenarios { kill, start, wait }
import ./agenda
import ./main { play }
import ./sample { Line, refusal, set_up_line, set_up_trained_line }
import ./schedule { days_after, march }

// Days count from March 1, so April 4 is day 35.
pub fn days(first: Int, last: Int) -> Span {
  Span { first_day: days_after(march(1), first - 1), last_day: days_after(march(1), last - 1) }
}

pub fn away(operator_id: Str, span: Span) -> ExportCall<Text?> {
  Server.absences.record(operator_id, span)
}

fn listed(line: Line, operator_id: Str) -> List<Absence> {
  line.ann.send(Server.agenda.of_person(operator_id)).absences
}

// These two act on the absence that begins last.
pub fn changing(line: Line, operator_id: Str, span: Span) -> ExportCall<Text?> {
  Server.absences.change(operator_id, Seen.of(listed(line, operator_id)[0]), span)
}

pub fn removing(line: Line, operator_id: Str) -> ExportCall<()> {
  Server.absences.remove(operator_id, Seen.of(listed(line, operator_id)[0]))
}

test "a supervisor records, changes and removes absences, which may overlap" with scenarios {
  play(() => {
    line = set_up_line()
    for span in [days(2, 9), days(8, 12)] { _ = line.sam.send(away(line.bo_id, span)) }
    kill()
    start([])
    expect listed(line, line.bo_id).map(it => it.span) == [days(8, 12), days(2, 9)]
    expect listed(line, line.ann_id) == []

    stale = removing(line, line.bo_id)
    _ = line.sam.send(changing(line, line.bo_id, days(8, 10)))
    expect listed(line, line.bo_id).map(it => it.span) == [days(8, 10), days(2, 9)]
    expect line.sam.send(stale) fails e and e.code == "changed_elsewhere"

    line.sam.send(removing(line, line.bo_id))
    expect listed(line, line.bo_id).map(it => it.span) == [days(2, 9)]
    expect refusal(line.sam, stale) == "That absence has been removed."
    expect refusal(line.sam, away("nobody", days(2, 2))) == "There's no such person."
  })
}

test "an operator can't record, change or remove an absence, even their own" with scenarios {
  play(() => {
    line = set_up_line()
    _ = line.sam.send(away(line.bo_id, days(2, 3)))
    for operator in [line.ann, line.bo] {
      expect operator.send(away(line.bo_id, days(5, 5))) fails e and e.kind is :forbidden
      expect operator.send(changing(line, line.bo_id, days(5, 5))) fails e and e.kind is :forbidden
      expect operator.send(removing(line, line.bo_id)) fails e and e.kind is :forbidden
    }
  })
}

const too_far = "Choose a day from 7 days back to 365 days ahead."

test "an absence is refused if it's backward, too far off or at a round that isn't there"
    with scenarios {
  play(() => {
    line = set_up_line()
    cases: List<(Span, Text?)> = [
      (days(3, 2), "That ends before it begins."),
      (Span { ..days(2, 2), first_round: 3, last_round: 2 }, "That ends before it begins."),
      (Span { ..days(2, 2), first_round: 4, last_round: 4 }, none),
      (Span { ..days(2, 3), first_round: 3, last_round: 2 }, none),
      (Span { ..days(2, 3), first_round: 5 }, "Mar 2 has no round 5."),
      (Span { ..days(2, 3), last_round: 5 }, "Mar 3 has no round 5."),
      (days(-6, 366), none),
      (days(-7, 2), too_far),
      (days(2, 367), too_far),
    ]
    for (span, told) in cases { expect refusal(line.sam, away(line.bo_id, span)) == told }
  })
}

test "an absence that began long ago can be changed at its other end, or removed" with scenarios {
  play(() => {
    line = set_up_line()
    _ = line.sam.send(away(line.bo_id, days(2, 25)))
    wait(24h * 19)
    expect refusal(line.sam, changing(line, line.bo_id, days(3, 25))) == too_far
    expect refusal(line.sam, changing(line, line.bo_id, days(2, 12))) == too_far
    _ = line.sam.send(changing(line, line.bo_id, days(2, 13)))
    wait(24h)
    line.sam.send(removing(line, line.bo_id))
  })
}

test "the supervisor is told which qualifications have their last day within an absence"
    with scenarios {
  play(() => {
    line = set_up_trained_line(bo_at_press: 20)
    told = "Qualifications whose last day is within this absence: Press (Mar 20)"
    expect line.sam.send(away(line.bo_id, days(8, 26))) == "{told}."
    expect line.sam.send(changing(line, line.bo_id, days(20, 31)))
      == "{told}, Weld (Mar 31), Pack (Mar 31)."
    expect line.sam.send(changing(line, line.bo_id, days(21, 30))) is none
    expect line.sam.send(away(line.ann_id, days(8, 26))) is none
  })
}
