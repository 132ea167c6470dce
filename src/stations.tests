import test_tabs { css }
import server/scenarios { becomes_true }
import ./helpers/requests { refusal }
import ./helpers/sample { set_up_trained_line }
import ./helpers/users { joined, signed_in }
import ./helpers/values { rated }
import ./main { play }

test "a supervisor adds a station and rates it anew, and an operator sees that"
    with scenarios, test_tabs {
  play(() => {
    floor = joined("ann").open_tab("/stations")
    expect floor.is_visible("There are no stations yet.") and not floor.is_visible("Add a station")

    office = signed_in("admin").open_tab("/stations")
    office.click("Add a station")
    office.type("Name", "Press")
    for (label, rating) in [("Wrists", "11"), ("Shoulders", "3"), ("Back", "1")] {
      office.type(label, rating)
    }

    office.click("Save")
    expect office.is_visible("Enter a rating from 0 to 10.")
    office.type("Wrists", "8")
    office.click("Save")
    expect becomes_true(
      5s,
      () => floor.texts(css("tbody td")) == ["Press", "8", "3", "1", "30 days"],
    )
    expect floor.count(css(".pips .lit")) == 12

    office.click("Edit Press")
    office.type("Back", "2")
    office.type("Days until a qualification lapses", "14")
    office.click("Save")
    expect becomes_true(
      5s,
      () => floor.texts(css("tbody td")) == ["Press", "8", "3", "2", "14 days"],
    )
  })
}

test "an edit from a screen that's out of date doesn't undo a newer rating" with scenarios {
  play(() => {
    (admin, first) = (signed_in("admin"), rated("Press", 8, 3, 1))
    id = admin.send(Server.stations.add(first))
    _ = admin.send(Server.stations.update(id, none, Edit.of(first, rated("Press", 9, 3, 1))))
    expect admin.send(
      Server.stations.update(id, none, Edit.of(first, rated("Press", 2, 3, 1)))
    ) fails _
    expect admin.send(Server.stations.list())[0].details.ratings.wrists == 9
  })
}

test "two stations can't share a name, and an operator can't add one" with scenarios {
  play(() => {
    admin = signed_in("admin")
    _ = admin.send(Server.stations.add(rated("Press", 8, 3, 1)))
    expect admin.send(Server.stations.add(rated(" press", 1, 1, 1))) fails e
      and e.message == "There's already a station called Press."
    expect joined("ann").send(Server.stations.add(rated("Sofa", 0, 0, 0))) fails e
      and e.kind is :forbidden
  })
}

test "a retired station frees its place among the 40, but not its name" with scenarios {
  play(() => {
    line = set_up_trained_line()
    for number in 1..=37 {
      _ = line.sam.send(Server.stations.add(rated("Bay {number}", 1, 1, 1)))
    }

    adding_trim = Server.stations.add(rated("Trim", 1, 1, 1))
    too_many = "A line can have up to 40 stations in use."
    expect refusal(line.sam, adding_trim) == too_many

    line.sam.send(Server.stations.retire(line.pack, none))
    expect refusal(line.sam, Server.stations.add(rated("pack", 1, 1, 1)))
      == "There's already a station called Pack."
    expect refusal(line.sam, adding_trim) is none
    expect refusal(line.sam, Server.stations.restore(line.pack)) == too_many
  })
}
