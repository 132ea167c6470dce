// The board as one person sees it: each station's turns for a day, and what they can do with each.
import fields
import time { Date }
import server/backend { Now, User }
import ../share/strain { Ratings }
import ./access
import ./attendance { RoundNumber, RuledOut, Span }
import ./day { Day, Slot, Turn }
import ./obstacles { Operator }
import ./schedule { Hours, Phase }
import ./state { State }
import ./stations { RatedStation }
import ./suggestions { Suggestion }
import ./turns { Booking }

pub data Board {
  date: Date,
  today: Date,
  is_closed: Bool,
  rounds: List<RoundHeading>,
  rows: List<StationRow>,
  away: List<Away>,
}

// `rounds` are those of this day that they miss, and `spans` the absences that take them.
pub data Away { key id: Text, name: Text, rounds: List<RoundNumber>, spans: List<Span> }

pub data RoundHeading { hours: Hours, phase: Phase }

// There's a cell for each round. `turn_ratings` has what each one's turn counts for, which isn't
// `ratings` if the station has been rated anew since it started.
pub data StationRow {
  key id: Text,
  name: Text,
  ratings: Ratings,
  cells: List<Cell>,
  turn_ratings: List<Ratings>,
}

pub StationRow is fields.Fields

// `lapses_in` is set if working the turn would save a qualification that's about to lapse. Only a
// turn that has started can be `ruled_out`, since the others are reopened.
pub data Holder {
  booking: Booking,
  name: Text,
  is_own: Bool,
  may_release: Bool,
  lapses_in: Int?,
  ruled_out: RuledOut?,
}

// An open turn is `assignable` for a supervisor, and `claimable` or `blocked` for an operator. It's
// `closed` if it's too early or too late for them to book it.
pub type Cell =
  | held(Holder)
  | assignable(Suggestion?)
  | claimable(lapses_in: Int?)
  | blocked(summary: Text, explanation: Text)
  | closed
  | line_closed
  | retired

// Who is looking, and at which day.
data Outlook {
  user: User,
  now: Moment,
  date: Date,
  days_ahead: Int,
  day: Day,
  viewer: Operator,
  suggested: List<Suggestion>,
}

export query of_day(user: User, db: State, now: Now, chosen: Date?) -> Board {
  today = db.today(now)
  date = chosen else today
  day = db.day(date)
  outlook = Outlook {
    user,
    now,
    date,
    days_ahead: time.days_between(today, date),
    day,
    viewer: Operator(db, user, user.id, date),
    suggested: suggestions.for_day(db, user, now, date),
  }

  shown = stations.all(db).filter(station => {
    stations.is_in_use(db, station.id) or day.turns.any(turn => turn.slot.station_id == station.id)
  })

  Board {
    date,
    today,
    is_closed: not db.is_open(date),
    rounds: List.filled_by(day.rounds.size, round => RoundHeading {
      hours: day.rounds[round].hours,
      phase: day.phase(round, now),
    }),
    rows: shown.map(station => StationRow {
      id: station.id,
      name: station.name,
      ratings: station.ratings,
      cells: List.filled_by(day.rounds.size, round => outlook.cell(db, round, station)),
      turn_ratings: List.filled_by(day.rounds.size, round => {
        slot = Slot { round, station_id: station.id }
        day.turn_at(slot)?.ratings else stations.ratings_for(db, day, slot, now)
      }),
    }),
    away: db.absences.all().keys().filter_map(id => outlook.away(db, id)).sorted_by(it => it.name),
  }
}

fn Outlook.away(self, db: State, id: Str) -> Away? {
  if @days_ahead >= 0 and not db.is_on_crew(id) { return none }

  missed = List
    .filled_by(@day.rounds.size, round => Size(round))
    .filter(round => db.is_away(id, @date, round))
  if missed.is_empty() { return none }

  spans = db.absences_of(id)
    .map(it => it.span)
    .filter(span => missed.any(round => span.covers(@date, round)))
  Away { id, name: db.name_of(id), rounds: missed.map(round => RoundNumber(round + 1)), spans }
}

fn Outlook.cell(self, db: State, round: Size, station: RatedStation) -> Cell {
  slot = Slot { round, station_id: station.id }
  if @day.turn_at(slot) is some(turn) { return :held(holder(db, @user, @now, @date, @day, turn)) }
  if not stations.is_in_use(db, station.id) { return :retired }
  if not @viewer.is_line_open { return :line_closed }
  if access.booking_refusal(@user, @days_ahead, @day.has_started(round, @now)) is not none {
    return :closed
  }

  if access.is_supervisor(@user) {
    return :assignable(@suggested.first_where(it => it.assignment.slot == slot))
  }

  match @viewer.obstacle(@day, round, station) {
    some(obstacle) => :blocked(obstacle.summary(), obstacle.explain(db))
    none => :claimable(@viewer.lapses_in(@day, station.id))
  }
}

pub fn holder(db: State, user: User, now: Moment, date: Date, day: Day, turn: Turn) -> Holder {
  qualification = db.qualification(turn.operator_id, turn.slot.station_id)
  ruled_out = db.ruled_out(turn.operator_id, date, turn.slot.round)
  Holder {
    booking: Booking(date, turn),
    name: db.name_of(turn.operator_id),
    is_own: turn.operator_id == user.id,
    may_release: access.release_refusal(user, day, turn, now) is none,
    lapses_in: if qualification is some(term) and not turn.is_worked() and ruled_out is none {
      db.days_left_to_renew(turn.operator_id, turn.slot.station_id, term, date)
    } else {
      none
    },
    ruled_out,
  }
}

pub data Coverage { key date: Date, filled: Int, turns: Int, is_closed: Bool }

// How full each day is, from Monday to Sunday.
export query week(_user: User, db: State, now: Now, chosen: Date?) -> List<Coverage> {
  date = chosen else db.today(now)
  monday = date.monday()
  monday.through(monday.plus_days(6) else date).map(each_date => {
    day = db.day(each_date)
    at_retired = day.turns.count(turn => not stations.is_in_use(db, turn.slot.station_id))
    Coverage {
      date: each_date,
      filled: day.turns.size,
      turns: day.rounds.size * stations.in_use(db).size + at_retired,
      is_closed: not db.is_open(each_date),
    }
  })
}
