import test_tabs { open_tab }
import server/scenarios { anonymous }
import ./helpers/users { joined, sign_in_by_form }
import ./main { play }

test "signing in takes the right password, which its owner can change" with scenarios, test_tabs {
  play(() => {
    (_, tab) = (joined("ann"), open_tab("/account"))
    sign_in_by_form(tab, "ann", "a-wrong-one")
    expect tab.is_visible("Those details don't match an account.")
    sign_in_by_form(tab, "ann", "a-password")
    tab.visit("/account")
    tab.type("Current password", "a-password")
    tab.type("New password", "another-password")
    tab.click("Change password")
    expect tab.is_visible("Your password has been changed.")
  })
}

test "a stranger who tries to join is refused, and gets no account" with scenarios {
  play(() => {
    joining = Server.account.join("Bo", "bo@example.com", "a-password", each(none, some(Text(""))))
    expect anonymous().send(joining) fails e
      and e.kind is :forbidden
      and e.message == "You need an invitation to join."
    expect anonymous().send(Server.account.sign_in("bo@example.com", "a-password")) fails _
  })
}
