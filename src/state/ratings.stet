// A station's ratings over time, and those that a turn counts for.
part of state

// The first ratings reach back without end. This claim and that of `rate` settle every answer.
pub fn Station.ratings_at(self, moment: Moment) -> Ratings {
  claim if @earlier_ratings.is_empty() { result == @ratings }

  @earlier_ratings.first_where(it => moment <= it.until)?.ratings else @ratings
}

pub fn Station.rate(edit self, ratings: Ratings, now: Moment) {
  claim identical(self, Station { ..old self, ratings, earlier_ratings: @earlier_ratings })
  claim every moment: Moment {
    @ratings_at(moment) == if moment <= now { (old self).ratings_at(moment) } else { ratings }
  }

  // The clock may have been set back since they were replaced.
  @earlier_ratings = @earlier_ratings.map(it => EarlierRatings { ..it, until: min(it.until, now) })
  if ratings != @ratings {
    @earlier_ratings.push(EarlierRatings { ratings: @ratings, until: now })
  }

  @ratings = ratings
}

// What a turn that's booked now for that round counts for.
pub fn Station.ratings_for(self, day: Day, round: Size, now: Moment) -> Ratings {
  if day.has_started(round, now) { @ratings_at(day.rounds[round].starts) } else { @ratings }
}

// ## Rules

fn rating_rules(before: State, after: State, edit tx: saved_state.Tx) {
  kept_ratings = tx.keeps_rule(
    "a turn gets its ratings from its station",
    takes_ratings_from_stations(before, after, tx.now),
  )
  proved require kept_ratings

  kept_past_ratings = tx.keeps_rule(
    "a station's past ratings stay as they were",
    keeps_past_ratings(before, after, tx.now),
  )
  proved require kept_past_ratings

  kept_new_ratings = tx.keeps_rule(
    "a new rating reaches every upcoming turn",
    leaves_ratings_alone(before, after) or upcoming_turns_are_rated(after, tx.now),
  )
  proved require kept_new_ratings

  kept_moved = tx.keeps_rule(
    "a turn whose round is moved gets the ratings of its new start",
    after.schedule == before.schedule or rates_moved_turns(before, after, tx.now),
  )
  proved require kept_moved
}

// The rules on limits add up the ratings that are saved in the turns, so those have to be real.
fn takes_ratings_from_stations(before: State, after: State, now: Moment) -> Bool {
  all_changed_days(before, after, (_, was, day) => {
    day.turns.all(turn => {
      holds_with_any_status(was, turn)
        or (has_ratings_of_its_round(after, day, turn, now)
          and not (was.has_booking(turn) and was.has_started(turn.slot.round, now)))
    })
  })
}

pub fn has_ratings_of_its_round(db: State, day: Day, turn: Turn, now: Moment) -> Bool {
  ratings_of_round(db, day.rounds, turn.slot, now) == turn.ratings
}

// This doesn't ask `ratings_for`, so that a slip there can't change the rules too.
fn ratings_of_round(db: State, rounds: [Round], slot: Slot, now: Moment) -> Ratings? {
  station = try db.stations.get(slot.station_id)
  round = try rounds.get(slot.round)
  if now < round.starts { station.ratings } else { station.ratings_at(round.starts) }
}

// Ratings change only at the moments that are listed, so it's enough to compare those.
fn keeps_past_ratings(before: State, after: State, now: Moment) -> Bool {
  after.stations.all_changes(before.stations, (_, old_station, new_station) => {
    was = old_station else return true
    station = new_station else return false
    moments = (was.earlier_ratings + station.earlier_ratings).map(it => it.until) + [now]
    moments.all(moment => now < moment or station.ratings_at(moment) == was.ratings_at(moment))
  })
}

// A new station has no turns yet.
fn leaves_ratings_alone(before: State, after: State) -> Bool {
  after.stations.all_changes(before.stations, (_, was, station) => {
    was is none or was?.ratings == station?.ratings
  })
}

pub fn upcoming_turns_are_rated(db: State, now: Moment) -> Bool {
  db.unfinished_dates(now).all(date => day_is_rated(db, date, now))
}

pub fn day_is_rated(db: State, date: Date, now: Moment) -> Bool {
  day = db.days.get(date) else return true
  upcoming_are_rated(db, day, now)
}

pub fn upcoming_are_rated(db: State, day: Day, now: Moment) -> Bool {
  day.turns.all(turn => not day.is_upcoming(turn, now) or has_station_ratings(db, turn))
}

fn has_station_ratings(db: State, turn: Turn) -> Bool {
  db.stations.get(turn.slot.station_id)?.ratings == turn.ratings
}

fn rates_moved_turns(before: State, after: State, now: Moment) -> Bool {
  all_changed_days(before, after, (_, was, day) => {
    day.rounds == was.rounds
      or day.turns.all(turn => has_ratings_of_its_round(after, day, turn, now))
  })
}
