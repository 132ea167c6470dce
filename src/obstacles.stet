// Why someone can't take a turn, and how to say so.
import time { Date }
import ../share/wording { month_and_day }
import ./day { Clash }
import ./qualification { Term }
import ./state { State }

pub type Obstacle = not_qualified | lapsed(last_day: Date) | clash(Clash)

pub fn from_qualification(qualification: Term?, date: Date) -> Obstacle? {
  term = qualification else return :not_qualified
  if date < term.since {
    :not_qualified
  } else if date > term.through {
    :lapsed(term.through)
  } else {
    none
  }
}

// The words suit both an operator who is claiming and a supervisor who is booking someone else.
pub fn Obstacle.explain(self, db: State) -> Text {
  match self {
    :not_qualified => "Not qualified for this station."
    :lapsed(last_day) => "Only qualified through {month_and_day(last_day)}."
    :clash(:taken(operator_id)) => "{db.name_of(operator_id)} already has this turn."
    :clash(:busy(station_id)) => "Already at {db.station_name(station_id)} in this round."
    :clash(:no_change_of_station) => "That would be two rounds in a row at this station."
    :clash(:over_limit(body_part, total, limit)) =>
      "{body_part.label} would reach {total}, and the daily limit is {limit}."
  }
}
