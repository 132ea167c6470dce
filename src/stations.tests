import test_tabs { css }
import server/scenarios
import ../share/strain { Rating, Ratings }
import ./account { joined, signed_in }
import ./main { play }

pub fn rated(name: state.StationName, wrists: Rating, shoulders: Rating, back: Rating) -> Details {
  Details { name, ratings: Ratings { wrists, shoulders, back } }
}

test "a supervisor adds a station, and an operator sees its ratings" with scenarios, test_tabs {
  play(() => {
    tab = joined("ann").open_tab("/stations")
    expect tab.is_visible("There are no stations yet.")
    _ = signed_in("admin").send(Server.stations.add(rated("Press", 8, 3, 1)))
    tab.reload()
    expect tab.texts(css("tbody td")) == ["Press", "8", "3", "1", "30 days"]
  })
}

test "two stations can't share a name, and an operator can't add one" with scenarios {
  play(() => {
    admin = signed_in("admin")
    _ = admin.send(Server.stations.add(rated("Press", 8, 3, 1)))
    expect admin.send(Server.stations.add(rated(" press", 1, 1, 1))) fails e
      and e.message == "There's already a station called Press."
    expect joined("ann").send(Server.stations.add(rated("Sofa", 0, 0, 0))) fails e
      and e.kind is :forbidden
  })
}
