// A station's ratings over time, and those that a turn counts for.
part of state

// The first ratings reach back without end. This claim and that of `rate` settle every answer.
pub fn Station.ratings_at(self, moment: Moment) -> Ratings {
  claim if @earlier_ratings.is_empty() { result == @ratings }

  @earlier_ratings.first_where(it => moment <= it.until)?.ratings else @ratings
}

pub fn Station.rate(edit self, ratings: Ratings, now: Moment) {
  claim identical(self, Station { ..old self, ratings, earlier_ratings: @earlier_ratings })
  claim every moment: Moment {
    @ratings_at(moment) == if moment <= now { (old self).ratings_at(moment) } else { ratings }
  }

  // The clock may have been set back since they were replaced.
  @earlier_ratings = @earlier_ratings.map(it => EarlierRatings { ..it, until: min(it.until, now) })
  if ratings != @ratings {
    @earlier_ratings.push(EarlierRatings { ratings: @ratings, until: now })
  }

  @ratings = ratings
}

// What a turn that's booked now for that round counts for.
pub fn Station.ratings_for(self, day: Day, round: Size, now: Moment) -> Ratings {
  if day.has_started(round, now) { @ratings_at(day.rounds[round].starts) } else { @ratings }
}
