// Follows the example in README.md, a step at a time.
import test_tabs { css }
import server/scenarios { wait }
import ./helpers/users { signed_in }
import ./main { play }

test "the example in README.md runs as shown, on a Monday or any other day"
    with scenarios, test_tabs {
  set_time_limit(2m)
  is_monday = each(true, false)
  play(() => {
    if not is_monday { wait(24h) }
    tab = signed_in("admin").open_tab("/")

    tab.click("Stations")
    for typed in [["Press", "8", "3", "1"], ["Weld", "7", "9", "2"]] {
      tab.click("Add a station")
      for i, label in ["Name", "Wrists", "Shoulders", "Back"] { tab.type(label, typed[i]) }
      tab.click("Save")
    }

    for label in ["Qualifications", "Invite people", "Invite someone"] { tab.click(label) }
    tab.type("Their name", "Ann")
    tab.type("Their email", "ann@example.com")
    tab.click("Invite")

    tab.click("Qualifications")
    for station in ["Press", "Weld"] {
      tab.click("Ann at {station}")
      tab.type("Trained on", if is_monday { "2027-02-28" } else { "2027-03-01" })
      tab.click("Sign off")
    }

    tab.click("Board")
    if is_monday { tab.click("Previous week") }
    tab.click(css(".day", showing: if is_monday { "Sun" } else { "Mon" }))

    for label in ["Fill Press, round 1", "Book Ann", "Fill Weld, round 2", "Book Ann"] {
      tab.click(label)
    }

    expect tab.texts(css("#strain .figure"))[0] == "15 of 20"

    tab.click("Fill Press, round 3")
    expect tab.is_visible("Can't take it") and not tab.is_visible("Book Ann")
    expect tab.texts(css(".unavailable li"))
      == ["Ann Wrists would reach 23, and the daily limit is 20."]
    tab.click("Close")

    for label in ["Press, round 1: Ann", "Ann worked it"] { tab.click(label) }
    expect tab.is_visible("2 of 8 turns filled, 1 marked as worked")
  })
}
