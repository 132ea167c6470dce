// The line's stations, and how hard each one is on the body.
import calls { Edit }
import fields
import unicode
import server/backend { Staff, Tx, User }
import ../share/strain
import ./state { State, Station }

const max_stations = 40

pub data Details {
  name: state.StationName,
  ratings: strain.Ratings,
  lapse_days: state.LapseDays = 30,
}

pub data ListedStation { key id: Text, details: Details }

pub Details is fields.Fields
pub ListedStation is fields.Fields

pub data RatedStation { key id: Text, name: Text, ratings: strain.Ratings }

pub fn in_use(db: State) -> List<RatedStation> {
  db.stations.all().map(row => RatedStation {
    id: row.key(),
    name: row.value().name,
    ratings: row.value().ratings,
  })
}

pub fn get_in_use(db: State, id: Str) -> Station {
  db.stations.get(id) else fail calls.not_found("That station isn't in use.")
}

fn Details.new(station: Station) -> Details {
  Details { name: station.name, ratings: station.ratings, lapse_days: station.lapse_days }
}

export query list(_user: User, db: State) -> List<ListedStation> {
  db.stations.all().map(row => ListedStation { id: row.key(), details: Details(row.value()) })
}

export mutation add(_staff: Staff, edit db: State, edit tx: Tx, details: Details) -> Text {
  if db.stations.size() >= max_stations {
    fail calls.invalid("A line can have up to {max_stations} stations.")
  }

  id = tx.new_id()
  Details { name, ratings, lapse_days } = details
  check_name_is_free(db, id, name)
  db.stations.insert(id, Station { name, ratings, lapse_days })
  id
}

export mutation update(_staff: Staff, edit db: State, id: Text, change: Edit<Details>) -> Details {
  saved = get_in_use(db, id)
  details = change.over(Details(saved))
  Details { name, ratings, lapse_days } = details
  check_name_is_free(db, id, name)
  db.stations.put(id, Station { name, ratings, lapse_days })
  details
}

fn check_name_is_free(db: State, id: Str, name: Str) {
  for row in db.stations.all() {
    other = row.value()
    if row.key() != id and unicode.name_key(other.name) == unicode.name_key(name) {
      fail calls.invalid("There's already a station called {other.name}.")
    }
  }
}
