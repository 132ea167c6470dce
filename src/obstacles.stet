// Why someone can't take a turn, and how to say so.
import time { Date }
import server/backend { User }
import ../share/strain { Limits }
import ../share/wording { month_and_day }
import ./access
import ./attendance { Absence, RuledOut }
import ./day { Clash, Day, Slot, Turn }
import ./qualification { Term }
import ./state { State }
import ./stations { RatedStation }

pub type Obstacle = ruled_out(RuledOut) | not_qualified | lapsed(last_day: Date) | clash(Clash)

pub fn from_qualification(held: Term?, date: Date) -> Obstacle? {
  term = held else return :not_qualified
  if date < term.since {
    :not_qualified
  } else if date > term.through {
    :lapsed(term.through)
  } else {
    none
  }
}

// What decides which turns a person can take on one day, and which they need.
pub data Operator {
  id: Text,
  date: Date,
  limits: Limits,
  qualifications: Map<Text, Term> = Map(),  // by station id
  is_line_open: Bool = true,
  absences: List<Absence> = [],

  // By station id. It leaves out the stations where a turn would save nothing, as when they already
  // have one to renew with.
  last_chances: Map<Text, Date> = Map(),
}

pub fn Operator.new(db: State, user: User, id: Str, date: Date) -> Operator {
  claim result.id == id
  claim every station_id, _ in result.qualifications { db.sign_offs.has((id, station_id)) }

  var operator = Operator { id, date, limits: access.limits(db, user, id, date) }
  operator.is_line_open = db.is_open(date)
  operator.absences = db.absences_of(id).filter(it => it.span.touches(date))
  for (_, station_id) in db.sign_offs.all().under(id).keys() {
    invariant operator.id == id
    invariant every held, _ in operator.qualifications { db.sign_offs.has((id, held)) }

    term = db.qualification(id, station_id) else continue
    operator.qualifications[station_id] = term
    if db.days_left_to_renew(id, station_id, term, date) is not none
        and db.booked_renewal(id, station_id, term) is none
        and db.last_chance(id, term) is some(last_chance) {
      operator.last_chances[station_id] = last_chance
    }
  }

  operator
}

pub fn Operator.turn_at(self, round: Size, station: RatedStation) -> Turn {
  Turn { slot: Slot { round, station_id: station.id }, operator_id: @id, ratings: station.ratings }
}

fn Operator.ruled_out(self, round: Size) -> RuledOut? {
  attendance.ruled_out(@is_line_open, @absences, @date, round)
}

pub fn Operator.obstacle(self, day: Day, round: Size, station: RatedStation) -> Obstacle? {
  if @ruled_out(round) is some(reason) { return :ruled_out(reason) }
  if from_qualification(@qualifications.get(station.id), @date) is some(obstacle) {
    return obstacle
  }

  :clash(try day.clash(@turn_at(round, station), @limits))
}

// The days left of a qualification that's about to lapse, if another turn would help to save it.
pub fn Operator.lapses_in(self, day: Day, station_id: Str) -> Int? {
  days_left = try qualification.lapses_in(try @last_chances.get(station_id), @date)
  needs_none = day.turns.any(
    turn => turn.operator_id == @id
      and turn.slot.station_id == station_id
      and @ruled_out(turn.slot.round) is none
  )
  if needs_none { none } else { days_left }
}

// This has to fit in one of the board's cells.
pub fn Obstacle.summary(self) -> Text {
  match self {
    :ruled_out(:line_closed) => "Closed"
    :ruled_out(:away) => "You're away"
    :not_qualified => "Not qualified"
    :lapsed(_) => "Lapsed"
    :clash(:taken(_)) => "Taken"
    :clash(:busy(_)) => "You're elsewhere"
    :clash(:no_change_of_station) => "Not twice in a row"
    :clash(:over_limit(body_part, _, _)) => "Too much for your {body_part.name}"
  }
}

// The words suit both an operator who is claiming and a supervisor who is booking someone else.
pub fn Obstacle.explain(self, db: State) -> Text {
  match self {
    :ruled_out(:line_closed) => "The line is closed that day."
    :ruled_out(:away) => "Away for this round."
    :not_qualified => "Not qualified for this station."
    :lapsed(last_day) => "Only qualified through {month_and_day(last_day)}."
    :clash(:taken(operator_id)) => "{db.name_of(operator_id)} already has this turn."
    :clash(:busy(station_id)) => "Already at {db.station_name(station_id)} in this round."
    :clash(:no_change_of_station) => "That would be two rounds in a row at this station."
    :clash(:over_limit(body_part, total, limit)) =>
      "{body_part.label} would reach {total}, and the daily limit is {limit}."
  }
}

// The start of a sentence about one of several turns, or none if that turn isn't ruled out.
pub fn why_ruled_out(db: State, operator_id: Str, date: Date, round: Size) -> Text? {
  match try db.ruled_out(operator_id, date, round) {
    :line_closed => "The line is closed that day"
    :away => "{db.name_of(operator_id)} is away for round {round + 1}"
  }
}
