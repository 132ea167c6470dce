// What the line keeps about one person. It's kept under their account, so it doesn't follow them to
// a new invitation.
import time { Date }
import server/backend { User }
import ../share/strain { BodyPart }
import ./light_duty
import ./state { State }

// A lapsed qualification counts, and so do past light duty, absences and turns.
pub spec fn has_any(db: State, id: Str) -> Bool {
  (any station_id: Text { db.sign_offs.row((id, station_id)) is not none })
    or db.light_duties.row(id) is not none
    or (db.absences.row(id) is some(own) and not own.is_empty())
    or any date: Date { has_turn(db, id, date) }
}

spec fn has_turn(db: State, id: Str, date: Date) -> Bool {
  db.days.row(date) is some(day) and any turn in day.turns { turn.operator_id == id }
}

// What to tell a supervisor before withdrawing this person's invitation.
pub fn warning(db: State, supervisor: User, id: Str, today: Date) -> Text? {
  claim (result is not none) == has_any(db, id)

  kinds = kinds_held(db, id)
  last = try kinds.last()
  others = kinds[..kinds.size - 1].join(", ")
  var told: Text =
    "{db.name_of(id)} has {others}{if others.is_empty() { "" } else { " and " }}{last}. "
  if light_duty.current(db, supervisor, id, today) is some(restriction) {
    told += "The light duty's limits are {in_words(body_part => restriction.limits.on(body_part))}. "
  }

  day = db.day(today)
  if day.turns.any(turn => turn.operator_id == id) {
    told += "Today's strain is {in_words(body_part => day.strain(id, body_part))}. "
  }

  told + "A new invitation starts without these records."
}

fn kinds_held(db: State, id: Str) -> List<Text> {
  claim result.is_empty() != has_any(db, id)

  var kinds = List<Text>()
  signed = db.sign_offs.all().under(id).keys()
  prove every station_id: Text {
    if db.sign_offs.row((id, station_id)) is not none { signed.has((id, station_id)) }
  }

  stations = signed.map(ids => db.station_name(ids.1))
  if not stations.is_empty() {
    kinds.push("{stations.size.with_noun("qualification")} ({stations.join(", ")})")
  }

  if db.light_duties.has(id) { kinds.push("light duty") }

  absences = db.absences_of(id).size
  if absences > 0 { kinds.push(absences.with_noun("absence")) }

  turns = turn_count(db, id)
  if turns > 0 { kinds.push(turns.with_noun("turn")) }
  kinds
}

fn turn_count(db: State, id: Str) -> Int {
  claim (result > 0) == any date: Date { has_turn(db, id, date) }

  db.days.all().keys().sum(date => {
    db.days.read(date, day => day.turns.count(turn => turn.operator_id == id)) else 0
  })
}

fn in_words(points: fn(BodyPart) -> Int) -> Text {
  "{points(:wrists)} for wrists, {points(:shoulders)} for shoulders and {points(:back)} for back"
}
