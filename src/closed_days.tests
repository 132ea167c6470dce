import calls { ExportCall }
import test_tabs { css }
import server/scenarios { kill, start, wait }
import ./board
import ./helpers/requests { assigning, claiming, marking, refusal, setting }
import ./helpers/sample { Line, set_up_trained_line }
import ./helpers/values { march, monday_to_friday, slot }
import ./main { play }
import ./schedule { hours }
import ./suggestions
import ./turns

fn undoing(day: Int, opening: Opening, consent: Consent? = none) -> ExportCall<()> {
  Server.closed_days.undo_date(consent, Seen.of(SingleDate { date: march(day), opening }))
}

// The days that are shown as closed in the first two weeks of March.
fn closed(line: Line) -> List<Int> {
  both_weeks = [1, 8].flat_map(day => line.ann.send(Server.board.week(march(day))))
  for day in both_weeks {
    expect line.ann.send(Server.board.of_day(day.date)).is_closed == day.is_closed
  }

  both_weeks.filter(day => day.is_closed).map(day => Int(day.date.day))
}

const is_closed = "The line is closed that day."

test "weekends are closed, and one date at a time is opened" with scenarios {
  play(() => {
    line = set_up_trained_line()
    line.ann.send(claiming(6, 1, line.press))
    expect closed(line) == []
    expect refusal(line.sam, line.running_on(monday_to_friday))
      == "1 booked turn would no longer fit: Ann at Press on Mar 6, round 1."
    _ = line.agree_to(consent => line.running_on(monday_to_friday, consent: consent))
    expect closed(line) == [6, 7, 13, 14] and line.held(6) == []
    for day in [6, 7] {
      expect line.plan(day) == [] and refusal(line.ann, claiming(day, 1, line.press)) == is_closed
      cells = line.ann.send(Server.board.of_day(march(day))).rows.flat_map(row => row.cells)
      expect cells == List.filled(12, board.Cell.line_closed)
      choices = line.sam.send(Server.suggestions.for_turn(march(day), slot(1, line.press)))
      expect choices.available == []
        and choices.unavailable.map(it => it.reason) == [is_closed, is_closed]
    }

    line.sam.send(setting(6, :open))
    kill()
    start([])
    expect closed(line) == [7, 13, 14] and line.held(6) == []
    line.ann.send(claiming(6, 1, line.press))

    wait(24h * 7)
    expect refusal(line.sam, assigning(7, 1, line.weld, line.bo_id)) == is_closed
    line.sam.send(setting(7, :open))
    line.sam.send(assigning(7, 1, line.weld, line.bo_id))
  })
}

test "new weekdays apply from tomorrow, and earlier days keep theirs" with scenarios {
  play(() => {
    line = set_up_trained_line()
    _ = line.sam.send(line.running_on([:wednesday]))
    expect line.sam.send(line.running_on([:friday, :thursday, :friday])) == [:thursday, :friday]
    expect closed(line) == [2, 3, 6, 7, 8, 9, 10, 13, 14]
    wait(48h)
    _ = line.sam.send(line.running_on([:tuesday, :wednesday, :friday, :saturday]))
    expect closed(line) == [2, 3, 4, 7, 8, 11, 14]
  })
}

test "during a night shift, tomorrow is the day after the one on which it began" with scenarios {
  play(() => {
    line = set_up_trained_line()
    line.set_rounds([hours("22:00", "01:00"), hours("01:30", "06:00")])
    wait(16h)  // It's 1 a.m. on Tuesday.
    _ = line.sam.send(line.running_on([:wednesday, :thursday, :friday, :saturday, :sunday]))
    expect closed(line) == [2, 8, 9]
    line.bo.send(claiming(1, 2, line.weld))
  })
}

test "undoing a single date gives it back to its weekday, which may reopen turns" with scenarios {
  play(() => {
    line = set_up_trained_line()
    _ = line.sam.send(line.running_on(monday_to_friday))
    planned = line.plan(3)
    for call in [setting(3, :closed), setting(6, :open)] { line.sam.send(call) }
    expect refusal(line.sam, Server.turns.assign_all(march(3), planned))
      == "The line is closed that day, so nothing was booked. Check the new suggestions."

    line.bo.send(claiming(6, 2, line.pack))
    expect line.sam.send(undoing(3, :open)) fails e and e.code == "changed_elsewhere"
    line.sam.send(undoing(3, :closed))
    expect refusal(line.sam, undoing(6, :open))
      == "1 booked turn would no longer fit: Bo at Pack on Mar 6, round 2."
    line.agree_to(consent => undoing(6, :open, consent: consent))
    expect closed(line) == [6, 7, 13, 14] and line.held(6) == []
  })
}

test "a day with a worked turn can't be closed, and a turn that's only started is flagged"
    with scenarios {
  play(() => {
    line = set_up_trained_line()
    line.sam.send(assigning(1, 1, line.weld, line.bo_id))
    line.sam.send(setting(1, :closed))
    expect line.bo.send(Server.board.of_day(none)).rows[1].cells[0] is :held(holder)
      and holder.ruled_out == :line_closed
    expect refusal(line.sam, marking(1, 1, line.weld, line.bo_id))
      == "The line is closed that day, so that can't be marked as worked."

    wait(24h * 20)
    line.sam.send(undoing(1, :closed))
    line.sam.send(marking(1, 1, line.weld, line.bo_id))
    line.sam.send(assigning(21, 1, line.weld, line.bo_id))
    line.sam.send(marking(21, 1, line.weld, line.bo_id))
    expect refusal(line.sam, setting(21, :closed))
      == "That would rule out what's marked as worked: Bo at Weld on Mar 21, round 1."
  })
}

test "a date that was opened and then worked stays open" with scenarios {
  play(() => {
    line = set_up_trained_line()
    _ = line.sam.send(line.running_on(monday_to_friday))
    line.sam.send(setting(6, :open))
    line.bo.send(claiming(6, 1, line.weld))
    wait(24h * 20)
    line.sam.send(marking(6, 1, line.weld, line.bo_id))
    expect refusal(line.sam, undoing(6, :open))
      == "That would rule out what's marked as worked: Bo at Weld on Mar 6, round 1."
  })
}

test "only a supervisor closes days, within a week back and a year ahead, and never all seven"
    with scenarios {
  play(() => {
    line = set_up_trained_line()
    for operator in [line.ann, line.bo] {
      expect operator.send(setting(2, :closed)) fails e and e.kind is :forbidden
      expect operator.send(undoing(2, :closed)) fails e and e.kind is :forbidden
      expect operator.send(line.running_on([:monday])) fails e and e.kind is :forbidden
    }

    for day in [-6, 366] { line.sam.send(setting(day, :closed)) }
    for day in [-7, 367] {
      expect refusal(line.sam, setting(day, :closed))
        == "Choose a day from 7 days back to 365 days ahead."
    }

    expect Weekdays.of([]) is none
  })
}

// ## Through the page

test "a supervisor closes the weekends, and everyone's board and week show it"
    with scenarios, test_tabs {
  play(() => {
    line = set_up_trained_line()
    line.ann.send(claiming(6, 1, line.press))
    office = line.sam.open_tab("/days")
    for weekday in Weekday.all { office.click(weekday.label) }
    office.click("Save weekdays")
    expect office.has_text(css("form", showing: "The line runs on"), "Choose at least one day.")
      and closed(line) == []

    for weekday in monday_to_friday { office.click(weekday.label) }
    office.click("Save weekdays")
    expect office.is_visible("1 booked turn would no longer fit: Ann at Press on Mar 6, round 1.")
    office.click("Save and reopen")
    expect office.is_visible("The weekdays apply from tomorrow.")

    floor = line.ann.open_tab("/?date=2027-03-06")
    expect floor.texts(css(".day small"))
      == ["0/12", "0/12", "0/12", "0/12", "0/12", "Closed", "Closed"]
    expect floor.texts(css("#board .words")) == List.filled(12, Text("Closed"))
    expect floor.texts(css(".alert")) == ["The line is closed on this day."]
  })
}

test "a supervisor opens one date and closes another, and undoes that" with scenarios, test_tabs {
  play(() => {
    line = set_up_trained_line()
    _ = line.sam.send(line.running_on(monday_to_friday))
    line.ann.send(claiming(3, 1, line.press))
    tab = line.sam.open_tab("/?date=2027-03-06")
    tab.click("Change that")
    expect tab.is_visible("Every date goes by its weekday.")
    tab.click("Open this date")
    tab.type("Date", "2027-02-21")
    tab.click("Close this date")
    expect tab.is_visible("Choose a day from 7 days back to 365 days ahead.")
    tab.type("Date", "2027-03-03")
    tab.click("Close this date")
    tab.click("Save and reopen")
    expect tab.texts(css("#dates .row")) == ["Sat, Mar 6, 2027 Open", "Wed, Mar 3, 2027 Closed"]
    expect closed(line) == [3, 7, 13, 14]

    tab.click("Undo Wed, Mar 3, 2027")
    expect closed(line) == [7, 13, 14] and line.held(3) == []
  })
}
