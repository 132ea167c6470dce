// The line's stations, and how hard each one is on the body.
import calls { Edit }
import fields
import unicode
import server/backend { Now, Staff, Tx, User }
import ../share/consent { Consent }
import ../share/strain
import ./day { Day, Slot }
import ./reopening
import ./state { State, Station }

const max_stations = 40

pub data Details {
  name: state.StationName,
  ratings: strain.Ratings,
  lapse_days: state.LapseDays = 30,
}

pub data ListedStation { key id: Text, details: Details, is_retired: Bool }

pub Details is fields.Fields
pub ListedStation is fields.Fields

pub data RatedStation { key id: Text, name: Text, ratings: strain.Ratings }

pub fn all(db: State) -> List<RatedStation> {
  db.stations.all()
    .to_list()
    .map(((id, station)) => RatedStation { id, name: station.name, ratings: station.ratings })
}

pub fn in_use(db: State) -> List<RatedStation> {
  all(db).filter(station => is_in_use(db, station.id))
}

pub fn is_in_use(db: State, id: Str) -> Bool { db.stations.get(id)?.is_retired == false }

pub fn get_in_use(db: State, id: Str) -> Station {
  if db.stations.get(id) is some(station) and not station.is_retired { return station }
  fail calls.not_found("That station isn't in use.")
}

pub fn ratings_for(db: State, day: Day, slot: Slot, now: Moment) -> strain.Ratings {
  station = db.stations.get(slot.station_id) else panic("a station is never removed")
  station.ratings_for(day, slot.round, now)
}

fn Details.new(station: Station) -> Details {
  Details { name: station.name, ratings: station.ratings, lapse_days: station.lapse_days }
}

export query list(_user: User, db: State) -> List<ListedStation> {
  db.stations.all().map(row => ListedStation {
    id: row.key(),
    details: Details(row.value()),
    is_retired: row.value().is_retired,
  })
}

export mutation add(_staff: Staff, edit db: State, edit tx: Tx, details: Details) -> Text {
  check_has_room(db)
  id = tx.new_id()
  Details { name, ratings, lapse_days } = details
  check_name_is_free(db, id, name)
  db.stations.insert(id, Station { name, ratings, lapse_days })
  id
}

export mutation update(
  staff: Staff,
  edit db: State,
  now: Now,
  id: Text,
  consent: Consent?,
  change: Edit<Details>,
) -> Details {
  saved = get_in_use(db, id)
  details = change.over(Details(saved))
  Details { name, ratings, lapse_days } = details
  check_name_is_free(db, id, name)
  var station = Station { ..saved, name, lapse_days }
  station.rate(ratings, now)
  db.stations.put(id, station)
  reopening.settle(edit db, staff, now, consent)
  details
}

export mutation retire(staff: Staff, edit db: State, now: Now, id: Text, consent: Consent?) {
  db.stations.put(id, Station { ..get_in_use(db, id), is_retired: true })
  reopening.settle(edit db, staff, now, consent)
}

export mutation restore(_staff: Staff, edit db: State, id: Text) {
  station = db.stations.get(id) else fail calls.not_found("There's no such station.")
  if station.is_retired { check_has_room(db) }
  db.stations.put(id, Station { ..station, is_retired: false })
}

fn check_has_room(db: State) {
  if in_use(db).size >= max_stations {
    fail calls.invalid("A line can have up to {max_stations} stations in use.")
  }
}

fn check_name_is_free(db: State, id: Str, name: Str) {
  for row in db.stations.all() {
    other = row.value()
    if row.key() != id and unicode.name_key(other.name) == unicode.name_key(name) {
      fail calls.invalid("There's already a station called {other.name}.")
    }
  }
}
