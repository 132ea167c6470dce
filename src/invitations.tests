// Someone can be signed off and booked before they accept, so an invitation may have records.
import calls { CallError, ExportCall }
import tasks
import test_tabs { BrowserTab, css }
import server/scenarios { TestClient, anonymous, checkpoint, wait }
import ../share/consent { asked_by }
import ./account
import ./agenda
import ./helpers/requests { assigning, away, marking, refusal, releasing }
import ./helpers/sample { Line, set_up_trained_line }
import ./helpers/users { id_of, mailed_code, signed_in }
import ./helpers/values { days, march, wrists_up_to }
import ./main { play }
import ./people
import ./reset
import ./schedule { days_after }
import ./skills

// Cy is signed off for the press, has light duty, and has worked today's first round. Returns his
// id, and the code in his link.
fn invite_cy(line: Line) -> (Text, Text) {
  since = checkpoint()
  line.sam.send(Server.people.invite("Cy", "cy@example.com", :operator))
  id = id_of(line.sam, "cy")
  _ = line.sam.send(Server.skills.sign_off(id, line.press, march(1)))
  _ = line.sam.send(line.restricting(id, wrists_up_to(8)))
  line.sam.send(assigning(1, 1, line.press, id))
  line.sam.send(marking(1, 1, line.press, id))
  (id, mailed_code("cy", since))
}

fn invite_by_form(tab: BrowserTab, name: Str, email: Str) {
  tab.click("Invite someone")
  tab.type("Their name", name)
  tab.type("Their email", email)
  tab.click("Invite")
}

// Returns none if the call is saved without one.
fn question(staff: TestClient, call: ExportCall<()>) -> CallError? {
  staff.send(call) catch error {
    expect asked_by(error) is not none
    return error
  }

  none
}

// ## A second invitation

test "a supervisor is asked before a second invitation renames someone, and backs out"
    with scenarios, test_tabs {
  play(() => {
    line = set_up_trained_line()
    (_, code) = invite_cy(line)
    (tab, since) = (line.sam.open_tab("/people"), checkpoint())
    invite_by_form(tab, "Di", "CY@example.com")
    expect line.held(1) == ["Cy: Press 1"]
    expect tab.is_visible(
      "Cy is still invited at cy@example.com. Going on renames Cy to Di, and keeps their records. "
        + "If Di is someone else, withdraw that invitation first."
    )

    tab.click("Go back")
    wait(1m)
    expect tab.value("Their name") == "Di"
    expect since.outgoing_calls("MAIL cy@example.com").is_empty()
    expect line.held(1) == ["Cy: Press 1"]
    anonymous().send(Server.reset.set_password(code, "a-password"))
    expect signed_in("cy").send(Server.account.me()).name == "Cy"
  })
}

test "the same name gets a new link at once, and a corrected one keeps the records"
    with scenarios, test_tabs {
  play(() => {
    line = set_up_trained_line()
    (id, code) = invite_cy(line)
    (tab, since) = (line.sam.open_tab("/people"), checkpoint())
    invite_by_form(tab, "Cy", "cy@example.com")
    expect tab.count(css("dialog")) == 0 and mailed_code("cy", since) != code

    since_asked = checkpoint()
    invite_by_form(tab, "Cyrus", "cy@example.com")
    tab.click("Rename and invite")
    expect tab.count(css("dialog")) == 0 and line.held(1) == ["Cyrus: Press 1"]
    anonymous().send(Server.reset.set_password(mailed_code("cy", since_asked), "a-password"))
    own = signed_in("cy").send(Server.agenda.of_person(none))
    expect own.workload.id == id and own.skills.map(it => it.station) == ["Press"]
    expect own.light_duty == wrists_up_to(8) and own.workload.wrists.worked == 8
  })
}

test "of two supervisors who agree to rename someone at once, the second is asked again"
    with scenarios {
  play(() => {
    line = set_up_trained_line()
    _ = invite_cy(line)
    (staff, names) = ([line.sam, signed_in("admin")], ["cy", "Di"])
    agreed = [0, 1].map(i => {
      asked = question(staff[i], Server.people.invite(names[i], "cy@example.com", :operator))
        else panic("it's saved without a question")
      Server.people.invite(names[i], "cy@example.com", :operator, asked_by(asked))
    })

    told = tasks.map_index(2, i => refusal(staff[i], agreed[i]))
    first = told.find(none) else panic("one of them is saved")
    expect line.held(1) == ["{names[first]}: Press 1"]
    expect told[1 - first]?.starts_with("{names[first]} is still invited") == true
  })
}

// ## Withdrawing one

fn withdraw_by_menu(tab: BrowserTab) {
  tab.click("Change cy@example.com")
  tab.click("Withdraw the invitation")
}

fn invited_names(line: Line) -> List<Text> {
  line.sam.send(Server.people.list()).filter(it => it.is_invited).map(it => it.name)
}

test "a supervisor is told what a withdrawal leaves behind, if there's anything"
    with scenarios, test_tabs {
  play(() => {
    line = set_up_trained_line()
    (id, _) = invite_cy(line)
    (tab, was) = (line.sam.open_tab("/people"), line.sam.send(Server.agenda.of_person(id)))
    withdraw_by_menu(tab)
    expect invited_names(line) == ["Cy"]
    expect tab.is_visible(
      "Cy has 1 qualification (Press), light duty and 1 turn. "
        + "The light duty's limits are 8 for wrists, 20 for shoulders and 20 for back. "
        + "Today's strain is 8 for wrists, 3 for shoulders and 1 for back. "
        + "A new invitation starts without these records."
    )

    expect not tab.is_visible("Dismiss")  // It's a question, and isn't shown as an error too.
    tab.click("Go back")
    expect invited_names(line) == ["Cy"] and line.sam.send(Server.agenda.of_person(id)) == was
    withdraw_by_menu(tab)
    tab.click("Withdraw")
    expect invited_names(line) == [] and line.held(1) == ["Cy: Press 1"]

    invite_by_form(tab, "Di", "cy@example.com")
    di = line.sam.send(Server.agenda.of_person(id_of(line.sam, "cy")))
    expect di.workload.name == "Di" and di.skills.is_empty() and di.light_duty is none
    expect di.workload.turns == 0 and di.workload.wrists.total == 0
    withdraw_by_menu(tab)
    expect invited_names(line) == [] and tab.count(css("dialog")) == 0
  })
}

test "a supervisor is asked again if the records or the turns to reopen have changed"
    with scenarios {
  play(() => {
    line = set_up_trained_line()
    (id, _) = invite_cy(line)
    line.sam.send(assigning(2, 1, line.press, id))
    asked =
      question(line.sam, Server.people.withdraw(id)) else panic("it's saved without a question")
    expect asked.message.ends_with(
      "Withdrawing also reopens their upcoming turns. "
        + "1 booked turn would no longer fit: Cy at Press on Mar 2, round 1."
    )

    if each(true, false) {
      _ = line.sam.send(away(id, days(20, 21)))
    } else {
      line.sam.send(releasing(2, 1, line.press, id))
      line.sam.send(assigning(2, 2, line.press, id))
    }

    again = question(line.sam, Server.people.withdraw(id, asked_by(asked)))
      else panic("it's saved without a question")
    expect again.message != asked.message and line.held(2).size == 1
    line.sam.send(Server.people.withdraw(id, asked_by(again)))
    expect invited_names(line) == [] and line.held(2) == []
  })
}

test "agreeing to a withdrawal and its turn still counts once that turn has started"
    with scenarios {
  play(() => {
    line = set_up_trained_line()
    line.sam.send(Server.people.invite("Cy", "cy@example.com", :operator))
    id = id_of(line.sam, "cy")
    _ = line.sam.send(Server.skills.sign_off(id, line.press, march(1)))
    line.sam.send(assigning(1, 2, line.press, id))
    asked =
      question(line.sam, Server.people.withdraw(id)) else panic("it's saved without a question")
    expect asked.message.ends_with("Cy at Press on Mar 1, round 2.")

    wait(20m)
    line.sam.send(Server.people.withdraw(id, asked_by(asked)))
    expect invited_names(line) == [] and line.held(1) == ["Cy: Press 2"]
  })
}

// Each step gives Cy a record, or takes it away if he has it. A sign-off lasts through the next
// day.
type Step = qualification | light_duty | absence | turn_today | turn_tomorrow | next_day
type Steps = List<Step> where it.size <= 10

fn take_step(line: Line, id: Str, step: Step) {
  own = line.sam.send(Server.agenda.of_person(id))
  today = own.today.day
  match step {
    :qualification if own.skills.is_empty() => {
      _ = line.sam.send(Server.skills.sign_off(id, line.pack, days_after(own.today, -29)))
    }
    :qualification => line.withdraw(id, line.pack)
    :light_duty => {
      wanted = if own.light_duty is none { some(wrists_up_to(8)) } else { none }
      _ = line.sam.send(line.restricting(id, wanted))
    }
    :absence if own.absences.is_empty() => _ = line.sam.send(away(id, days(20, 21)))
    :absence => line.sam.send(line.removing(id))
    :turn_today | :turn_tomorrow => {
      day = if step is :turn_today { today } else { today + 1 }
      if line.held(day).is_empty() {
        _ = refusal(line.sam, assigning(day, 1, line.pack, id))  // He may not be qualified.
      } else {
        line.sam.send(releasing(day, 1, line.pack, id))
      }
    }
    :next_day => wait(24h)
  }
}

test "whatever records someone has, a withdrawal names just those, and waits for agreement" (
  is_booked: Bool,
  steps: Steps,
) with scenarios {
  set_time_limit(5m)
  play(() => {
    line = set_up_trained_line()
    line.sam.send(Server.people.invite("Cy", "cy@example.com", :operator))
    id = id_of(line.sam, "cy")
    if is_booked {
      for step in [Step.qualification, :turn_today] { take_step(line, id, step) }
    }

    var has_past_duty = false
    for step in steps {
      is_on_duty = line.sam.send(Server.agenda.of_person(id)).light_duty is not none
      if step is :next_day and is_on_duty { has_past_duty = true }
      take_step(line, id, step)
    }

    own = line.sam.send(Server.agenda.of_person(id))
    booked_days = List.filled_by(12, i => i + 1).filter(day => not line.held(day).is_empty())
    facts = [
      ("qualification (Pack)", not own.skills.is_empty()),
      ("light duty", has_past_duty or own.light_duty is not none),
      ("limits are 8 for wrists", own.light_duty is not none),
      ("1 absence", not own.absences.is_empty()),
      (" turn", not booked_days.is_empty()),
      ("strain is 1 for wrists, 2 for shoulders and 6 for back", booked_days.has(own.today.day)),
      ("would no longer fit", booked_days.has(own.today.day + 1)),
    ]

    asked = question(line.sam, Server.people.withdraw(id))
    for (words, is_so) in facts { expect (asked?.message.contains(words) == true) == is_so }
    if asked is some(error) {
      expect invited_names(line) == ["Cy"] and line.sam.send(Server.agenda.of_person(id)) == own
      line.sam.send(Server.people.withdraw(id, asked_by(error)))
    }

    expect invited_names(line) == [] and line.held(own.today.day + 1) == []
  })
}
