import test_tabs { css }
import server/scenarios { anonymous, checkpoint }
import ../share/consent { asked_by }
import ./helpers/requests { assigning, claiming }
import ./helpers/sample { set_up_line, set_up_trained_line }
import ./helpers/users { id_of, invited, mailed_code, signed_in }
import ./helpers/values { march }
import ./main { play }
import ./reset
import ./skills

test "an admin invites a supervisor, demotes them, and disables them" with scenarios, test_tabs {
  play(() => {
    (office, since) = (signed_in("admin").open_tab("/account"), checkpoint())
    office.click("Account menu")
    office.click("People")
    office.click("Invite someone")
    office.type("Their name", "ann")
    office.type("Their email", "ann@example.com")
    office.type("Their role", "supervisor")
    office.click("Invite")
    anonymous().send(Server.reset.set_password(mailed_code("ann", since), "a-password"))

    ann = signed_in("ann")
    expect ann.send(Server.people.list()).size == 2
    office.click("Change ann@example.com")
    office.click("Make operator")
    expect ann.send(Server.people.list()) fails e and e.kind is :forbidden
    office.click("Change ann@example.com")
    office.click("Disable")
    expect ann.send(Server.people.list()) fails e and e.kind is :signed_out
  })
}

test "a supervisor can't give a role, or change their equals or an admin" with scenarios {
  play(() => {
    ((ann, _), _) = (invited("ann", :supervisor), invited("bo", :supervisor))
    inviting = Server.people.invite("cy", "cy@example.com", :supervisor)
    expect ann.send(inviting) fails e and e.kind is :forbidden
    for person in ann.send(Server.people.list()) {
      expect ann.send(Server.people.set_disabled(person.id, true)) fails e and e.kind is :forbidden
    }
  })
}

test "an admin can disable another, even the first, but not themselves" with scenarios {
  play(() => {
    ((ann, ann_id), first) = (invited("ann", :admin), signed_in("admin"))
    ann.send(Server.people.set_disabled(id_of(ann, "admin"), true))
    expect first.send(Server.people.list()) fails e and e.kind is :signed_out
    expect ann.send(Server.people.set_disabled(ann_id, true)) fails e and e.kind is :forbidden
  })
}

test "inviting someone again doesn't put them back on the crew while they're disabled"
    with scenarios {
  play(() => {
    (admin, inviting) =
      (signed_in("admin"), Server.people.invite("Ann", "ann@example.com", :operator))
    admin.send(inviting)
    admin.send(Server.people.set_disabled(id_of(admin, "ann"), true))
    _ = admin.post_call(inviting)
    expect admin.send(Server.skills.matrix()).people.map(person => person.name) == ["Admin"]
  })
}

test "withdrawing an invitation reopens the turns that were booked for that person" with scenarios {
  play(() => {
    line = set_up_line()
    line.sam.send(Server.people.invite("Cy", "cy@example.com", :operator))
    id = id_of(line.sam, "cy")
    _ = line.sam.send(Server.skills.sign_off(id, line.pack, march(1)))
    line.sam.send(assigning(2, 1, line.pack, id))
    expect line.sam.send(Server.people.withdraw(id, none)) fails e and asked_by(e) is not none
    line.agree_to(consent => Server.people.withdraw(id, consent))
    expect line.held(2) == []
  })
}

test "someone who is enabled again has their qualifications, but not the turn that they lost"
    with scenarios, test_tabs {
  set_time_limit(2m)
  play(() => {
    line = set_up_trained_line()
    line.bo.send(claiming(2, 1, line.press))
    office = line.sam.open_tab("/people")
    for label in ["Change bo@example.com", "Disable", "Save and reopen"] { office.click(label) }
    expect office.is_visible("Disabled")
    for label in ["Change bo@example.com", "Enable"] { office.click(label) }
    expect line.skill(line.bo_id, line.press)?.through == march(31) and line.held(2) == []

    floor = signed_in("bo").open_tab("/me")
    notice = "A supervisor has taken you off Press (Tue, Mar 2, round 1)."
    expect floor.is_visible(notice)
    floor.visit("/?date=2027-03-02")
    floor.click("Claim Press, round 1")
    floor.click("My turns")
    expect floor.texts(css("#turns b")) == ["Press"] and not floor.is_visible(notice)
  })
}
