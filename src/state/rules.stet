// The rules that every change has to follow, whichever mutation makes it. If one is broken, nothing
// is saved. Each `proved require` has the prover show that no mutation can break that rule.
part of state

pub State is saved_state.Stored {
  keeps_members = true
  keeps_jobs = true
  staff_role = Role.supervisor.rank()  // The lowest rank for an export that takes `Staff`.

  fn rules(before: State, after: State, edit tx: saved_state.Tx) {
    is_supervisor = tx.role >= Role.supervisor.rank()
    is_same_setup = leaves_setup_alone(before, after, tx.user_id)

    kept_setup = tx.keeps_rule("only a supervisor sets up the line", is_supervisor or is_same_setup)
    proved require kept_setup

    kept_own_turns = tx.keeps_rule(
      "an operator only claims or gives back their own turns, before they start",
      is_supervisor or changes_only_own_turns(before, after, tx.user_id, tx.now),
    )
    proved require kept_own_turns

    kept_rounds = tx.keeps_rule(
      "an operator doesn't change a day's rounds",
      is_supervisor or leaves_rounds_alone(before, after),
    )
    proved require kept_rounds

    kept_lost_turns = tx.keeps_rule(
      "an operator only changes the list of lost turns by claiming their own again",
      is_supervisor or clears_only_reclaimed_turns(before, after, tx.user_id),
    )
    proved require kept_lost_turns

    kept_limits =
      tx.keeps_rule("nobody is booked beyond a daily limit", books_within_limits(before, after))
    proved require kept_limits

    kept_fit = tx.keeps_rule(
      "a new limit leaves no upcoming turn over it",
      leaves_limits_alone(before, after) or upcoming_turns_fit(after, tx.now),
    )
    proved require kept_fit

    kept_ratings = tx.keeps_rule(
      "a turn gets its ratings from its station",
      takes_ratings_from_stations(before, after, tx.now),
    )
    proved require kept_ratings

    kept_past_ratings = tx.keeps_rule(
      "a station's past ratings stay as they were",
      keeps_past_ratings(before, after, tx.now),
    )
    proved require kept_past_ratings

    kept_new_ratings = tx.keeps_rule(
      "a new rating reaches every upcoming turn",
      leaves_ratings_alone(before, after) or upcoming_turns_are_rated(after, tx.now),
    )
    proved require kept_new_ratings

    kept_qualified =
      tx.keeps_rule("only a qualified person is booked", books_only_qualified(before, after))
    proved require kept_qualified

    takes_none_away = takes_no_qualification_away(before, after)
    kept_still_qualified = tx.keeps_rule(
      "no upcoming turn outlives its qualification",
      takes_none_away or upcoming_turns_are_qualified(after, tx.now),
    )
    proved require kept_still_qualified

    kept_first_claim =
      tx.keeps_rule("only an open turn is booked", books_only_open_turns(before, after))
    proved require kept_first_claim

    kept_marks = tx.keeps_rule(
      "a turn is marked only once it has started, and renews for its station's period",
      marks_are_earned(before, after, tx.now),
    )
    proved require kept_marks

    // This rests on the order of an index (qualifications_spec.stet), so it's checked and not
    // proved.
    tx.guard_rule("a mark's renewal takes effect", renewals_take_effect(before, after))

    kept_sign_offs = tx.keeps_rule(
      "a sign-off doesn't renew a current qualification",
      replaces_only_lapsed_sign_offs(before, after, tx.now),
    )
    proved require kept_sign_offs

    kept_last_days = tx.keeps_rule(
      "a sign-off is remembered and isn't lengthened until it lapses, even if it's withdrawn",
      lengthens_only_lapsed_sign_offs(before, after, tx.now),
    )
    proved require kept_last_days

    kept_started = tx.keeps_rule(
      "a change of setup leaves started and worked turns as they were",
      is_same_setup or keeps_started_turns(before, after, tx.now),
    )
    proved require kept_started

    kept_worked =
      tx.keeps_rule("a worked turn stays on the board", keeps_worked_turns(before, after, tx.now))
    proved require kept_worked

    kept_fitting = tx.keeps_rule(
      "only a turn that no longer fits is reopened, and it's listed as lost",
      (is_same_setup and takes_none_away) or reopens_only_unfit_turns(before, after, tx.now),
    )
    proved require kept_fitting

    kept_times = tx.keeps_rule(
      "only a new schedule changes a day's rounds",
      after.schedule != before.schedule or leaves_rounds_alone(before, after),
    )
    proved require kept_times

    kept_moved = tx.keeps_rule(
      "a turn whose round is moved gets the ratings of its new start",
      after.schedule == before.schedule or rates_moved_turns(before, after, tx.now),
    )
    proved require kept_moved

    kept_attendance = tx.keeps_rule(
      "a turn that's ruled out isn't booked or marked as worked",
      books_and_marks_only_at_work(before, after),
    )
    proved require kept_attendance

    rules_out_no_more = adds_no_absence(before, after) and leaves_calendar_alone(before, after)
    kept_upcoming = tx.keeps_rule(
      "an absence or a closed day leaves no upcoming turn ruled out",
      rules_out_no_more or upcoming_turns_are_at_work(after, tx.now),
    )
    proved require kept_upcoming

    kept_work = tx.keeps_rule(
      "an absence or a closed day rules out no worked turn",
      rules_out_no_more
        or (absences_spare_work(before, after) and closes_no_worked_day(before, after)),
    )
    proved require kept_work

    kept_terms = tx.keeps_rule(
      "an absence or a closed day changes no qualification",
      leaves_attendance_alone(before, after) or leaves_qualifications_alone(before, after),
    )
    proved require kept_terms

    // This rests on the time zones, so it's checked and not proved.
    tx.guard_rule(
      "only a new schedule takes today back, and never from a day whose work has begun",
      keeps_today(before, after, tx.now),
    )
  }

  fn invariants(before: State, after: State, edit checks: saved_state.Checks) {
    kept_order = checks.keeps_rule(
      "a turn has one person, who is in one place, and moves on at each break",
      all_changed_days(before, after, (_, was, day) => day.is_orderly() or not was.is_orderly()),
    )
    proved require kept_order
  }
}

// Tests each day that has changed, as it was and as it is. One that isn't saved counts as empty.
fn all_changed_days(before: State, after: State, rule: fn(Date, Day, Day) -> Bool) -> Bool {
  after.days.all_changes(
    before.days,
    (date, was, day) => rule(date, was else Day { rounds: [] }, day else Day { rounds: [] }),
  )
}

fn leaves_setup_alone(before: State, after: State, user_id: Str) -> Bool {
  // A new table won't compile until it's listed here.
  State {
    crew,
    stations,
    schedule,
    limits,
    light_duties,
    sign_offs,
    withdrawn,
    absences: _,
    weekdays: _,
    single_dates: _,
    days: _,
  } = after

  crew.all_changes(before.crew, (id, was, _) => id == user_id and was is none)
    and stations.all_changes(before.stations, (_, _, _) => false)
    and limits == before.limits
    and light_duties.all_changes(before.light_duties, (_, _, _) => false)
    and sign_offs.all_changes(before.sign_offs, (_, _, _) => false)
    and withdrawn.all_changes(before.withdrawn, (_, _, _) => false)
    and schedule == before.schedule
    and leaves_attendance_alone(before, after)
}

fn leaves_attendance_alone(before: State, after: State) -> Bool {
  after.absences.all_changes(before.absences, (_, _, _) => false)
    and leaves_calendar_alone(before, after)
}

fn leaves_calendar_alone(before: State, after: State) -> Bool {
  after.weekdays == before.weekdays
    and after.single_dates.all_changes(before.single_dates, (_, _, _) => false)
}

fn changes_only_own_turns(before: State, after: State, user_id: Str, now: Moment) -> Bool {
  all_changed_days(before, after, (_, was, day) => {
    adds_only_own_turns(was, day, user_id, now) and adds_only_own_turns(day, was, user_id, now)
  })
}

fn adds_only_own_turns(smaller: Day, larger: Day, user_id: Str, now: Moment) -> Bool {
  larger.turns.all(turn => {
    smaller.turns.has(turn) or (turn.operator_id == user_id and larger.is_upcoming(turn, now))
  })
}

// The first claim of a day saves it, with the line's rounds.
fn leaves_rounds_alone(before: State, after: State) -> Bool {
  after.days.all_changes(before.days, (date, was, day) => {
    day is some(saved) and saved.rounds == (was?.rounds else before.schedule.rounds_on(date))
  })
}

fn clears_only_reclaimed_turns(before: State, after: State, user_id: Str) -> Bool {
  all_changed_days(before, after, (_, was, day) => {
    day.taken_back.size <= was.taken_back.size
      and day.taken_back.all(lost => was.taken_back.has(lost))
      and was.taken_back.all(lost => {
        day.taken_back.has(lost) or (lost.operator_id == user_id and day.has_booking(lost))
      })
  })
}

// Other code only names this in claims, since main.stet limits who may read a light duty.
pub fn own_limits(db: State, operator_id: Str, date: Date) -> Limits {
  stored = db.light_duties.get(operator_id) else return db.limits_on(date)
  lowered_by(db.limits_on(date), stored.read(private_rows.read_as(operator_id)), date)
}

// Strain that hasn't gone up is let through, since a limit may have been lowered below what someone
// has already worked.
fn books_within_limits(before: State, after: State) -> Bool {
  all_changed_days(before, after, (date, was, day) => {
    day.turns.all(turn => {
      limits = own_limits(after, turn.operator_id, date)
      BodyPart.all.all(body_part => {
        total = day.strain(turn.operator_id, body_part)
        total <= limits.on(body_part) or total <= was.strain(turn.operator_id, body_part)
      })
    })
  })
}

fn leaves_limits_alone(before: State, after: State) -> Bool {
  after.limits == before.limits
    and after.light_duties.all_changes(before.light_duties, (_, _, _) => false)
}

pub fn upcoming_turns_fit(db: State, now: Moment) -> Bool {
  db.unfinished_dates(now).all(date => day_fits(db, date, now))
}

pub fn day_fits(db: State, date: Date, now: Moment) -> Bool {
  day = db.days.get(date) else return true
  day.turns.all(turn => {
    not day.is_upcoming(turn, now)
      or day.is_within(turn.operator_id, own_limits(db, turn.operator_id, date))
  })
}

// The rules on limits add up the ratings that are saved in the turns, so those have to be real.
fn takes_ratings_from_stations(before: State, after: State, now: Moment) -> Bool {
  all_changed_days(before, after, (_, was, day) => {
    day.turns.all(turn => {
      holds_with_any_status(was, turn)
        or (has_ratings_of_its_round(after, day, turn, now)
          and not (was.has_booking(turn) and was.has_started(turn.slot.round, now)))
    })
  })
}

pub fn has_ratings_of_its_round(db: State, day: Day, turn: Turn, now: Moment) -> Bool {
  ratings_of_round(db, day.rounds, turn.slot, now) == turn.ratings
}

// This doesn't ask `ratings_for`, so that a slip there can't change the rules too.
fn ratings_of_round(db: State, rounds: [Round], slot: Slot, now: Moment) -> Ratings? {
  station = try db.stations.get(slot.station_id)
  round = try rounds.get(slot.round)
  if now < round.starts { station.ratings } else { station.ratings_at(round.starts) }
}

fn keeps_today(before: State, after: State, now: Moment) -> Bool {
  was_today = before.today(now)
  was_today <= after.today(now)
    or (after.schedule != before.schedule and not before.day(was_today).has_started_turn(now))
}

fn rates_moved_turns(before: State, after: State, now: Moment) -> Bool {
  all_changed_days(before, after, (_, was, day) => {
    day.rounds == was.rounds
      or day.turns.all(turn => has_ratings_of_its_round(after, day, turn, now))
  })
}

// Ratings change only at the moments that are listed, so it's enough to compare those.
fn keeps_past_ratings(before: State, after: State, now: Moment) -> Bool {
  after.stations.all_changes(before.stations, (_, old_station, new_station) => {
    was = old_station else return true
    station = new_station else return false
    moments = (was.earlier_ratings + station.earlier_ratings).map(it => it.until) + [now]
    moments.all(moment => now < moment or station.ratings_at(moment) == was.ratings_at(moment))
  })
}

fn has_station_ratings(db: State, turn: Turn) -> Bool {
  db.stations.get(turn.slot.station_id)?.ratings == turn.ratings
}

pub fn holds_with_any_status(day: Day, turn: Turn) -> Bool {
  day.turns.any(held => {
    held.slot == turn.slot and held.operator_id == turn.operator_id and held.ratings == turn.ratings
  })
}

// A new station has no turns yet.
fn leaves_ratings_alone(before: State, after: State) -> Bool {
  after.stations.all_changes(before.stations, (_, was, station) => {
    was is none or was?.ratings == station?.ratings
  })
}

pub fn upcoming_turns_are_rated(db: State, now: Moment) -> Bool {
  db.unfinished_dates(now).all(date => day_is_rated(db, date, now))
}

pub fn day_is_rated(db: State, date: Date, now: Moment) -> Bool {
  day = db.days.get(date) else return true
  upcoming_are_rated(db, day, now)
}

pub fn upcoming_are_rated(db: State, day: Day, now: Moment) -> Bool {
  day.turns.all(turn => not day.is_upcoming(turn, now) or has_station_ratings(db, turn))
}

fn keeps_started_turns(before: State, after: State, now: Moment) -> Bool {
  all_changed_days(before, after, (_, was, day) => {
    was.turns.all(turn => {
      was.is_upcoming(turn, now) or (day.turns.has(turn) and day.rounds == was.rounds)
    })
  })
}

// Its mark can be taken back, though. If the clock has been set back too, it's then upcoming again.
fn keeps_worked_turns(before: State, after: State, now: Moment) -> Bool {
  all_changed_days(before, after, (_, was, day) => {
    was.turns.all(turn => {
      not turn.is_worked()
        or not was.has_started(turn.slot.round, now)
        or day.turns.has(turn)  // The next test covers this, but most proofs need no more.
        or holds_with_any_status(day, turn)
    })
  })
}

fn books_only_qualified(before: State, after: State) -> Bool {
  all_changed_days(before, after, (date, was, day) => {
    day.turns.all(
      turn => was.has_booking(turn)
        or before.is_qualified(turn.operator_id, turn.slot.station_id, date)
    )
  })
}

// No sign-off is edited or withdrawn, and no mark is taken back.
fn takes_no_qualification_away(before: State, after: State) -> Bool {
  after.sign_offs.all_old_rows(before.sign_offs, _ => false)
    and all_changed_days(before, after, (_, was, day) => {
      was.turns.all(turn => not turn.is_worked() or day.turns.has(turn))
    })
}

fn upcoming_turns_are_qualified(db: State, now: Moment) -> Bool {
  db.unfinished_dates(now).all(date => {
    day = db.day(date)
    day.turns.all(turn => {
      not day.is_upcoming(turn, now)
        or db.is_qualified(turn.operator_id, turn.slot.station_id, date)
    })
  })
}

fn books_only_open_turns(before: State, after: State) -> Bool {
  all_changed_days(before, after, (_, was, day) => {
    day.turns.all(turn => was.has_booking(turn) or was.turn_at(turn.slot) is none)
  })
}

fn marks_are_earned(before: State, after: State, now: Moment) -> Bool {
  all_changed_days(before, after, (date, was, day) => {
    day.turns.all(turn => {
      if not turn.is_worked() or was.turns.has(turn) { return true }
      day.has_started(turn.slot.round, now) and renews_for_period(before, turn, date)
    })
  })
}

// This counts the days for itself, so that a slip in `renewal_for` can't change the rule too.
fn renews_for_period(db: State, turn: Turn, date: Date) -> Bool {
  period =
    db.stations.get(turn.slot.station_id)?.lapse_days else return turn.status == :worked(none)
  if not db.is_qualified(turn.operator_id, turn.slot.station_id, date)
      or time.days_between(date, end_of_calendar) < period {
    return turn.status == :worked(none)
  }

  turn.status is :worked(some(through)) and time.days_between(date, through) == period
}

const end_of_calendar = Date { year: 9999, month: 12, day: 31 }

fn renewals_take_effect(before: State, after: State) -> Bool {
  all_changed_days(before, after, (_, was, day) => {
    day.turns.all(turn => {
      :worked(some(through)) = turn.status else return true
      was.turns.has(turn)
        or after.qualification(turn.operator_id, turn.slot.station_id)?.covers(through) == true
    })
  })
}

fn replaces_only_lapsed_sign_offs(before: State, after: State, now: Moment) -> Bool {
  after.sign_offs.all_changes(before.sign_offs, (ids, _, sign_off) => {
    held = before.qualification(ids.0, ids.1) else return true
    sign_off is none or held.through < before.today(now)
  })
}

fn lengthens_only_lapsed_sign_offs(before: State, after: State, now: Moment) -> Bool {
  after.sign_offs.all_changes(
    before.sign_offs,
    (ids, _, _) => adds_no_time(before, after, ids, now),
  )
    and after.withdrawn.all_changes(
      before.withdrawn,
      (ids, _, _) => adds_no_time(before, after, ids, now),
    )
}

fn adds_no_time(before: State, after: State, ids: (Text, Text), now: Moment) -> Bool {
  was = before.latest_sign_off(ids.0, ids.1) else return true
  today = before.today(now)
  has_lapsed = was.through < today and not before.is_renewed_through(ids.0, ids.1, today)
  has_lapsed or (after.latest_sign_off(ids.0, ids.1) is some(kept) and kept.through <= was.through)
}

fn reopens_only_unfit_turns(before: State, after: State, now: Moment) -> Bool {
  all_changed_days(before, after, (date, was, day) => reopens_fairly(after, date, was, day, now))
}

// `settle` claims this very function, which saves each route's proof from looking inside it.
pub fn reopens_fairly(db: State, date: Date, was: Day, day: Day, now: Moment) -> Bool {
  is_fair = was.turns.all(turn => {
    if day.has_booking(turn) or turn.is_worked() { return true }
    day.taken_back.has(turn)
      and (has_lost_its_place(db, was, day.rounds.size, turn)
        or passes_a_limit(db, date, was, day.rounds, day.turns, turn, now)
        or not db.is_qualified(turn.operator_id, turn.slot.station_id, date)
        or db.rules_out(date, turn))
  })

  // The invariant lets in no day whose turns clash with each other, but a proof starts from any.
  is_fair or not was.is_orderly()
}

// Its station, its operator or its round has gone. A day can't drop a round that the line still
// has.
pub fn has_lost_its_place(db: State, was: Day, rounds_left: Size, turn: Turn) -> Bool {
  db.stations.get(turn.slot.station_id)?.is_retired != false
    or db.crew.get(turn.operator_id)?.has_left != false
    or turn.slot.round >= max(rounds_left, min(was.rounds.size, db.schedule.rounds.size))
}

// Someone's later turns give way first, so those are no reason to reopen this one.
pub fn passes_a_limit(
  db: State,
  date: Date,
  was: Day,
  rounds: [Round],
  kept: [Turn],
  turn: Turn,
  now: Moment,
) -> Bool {
  ratings = ratings_of_round(db, rounds, turn.slot, now) else return false
  limits = own_limits(db, turn.operator_id, date)
  BodyPart.all.any(body_part => {
    strain_before(was, kept, turn, now, body_part) + ratings.on(body_part) > limits.on(body_part)
  })
}

pub fn strain_before(was: Day, kept: [Turn], turn: Turn, now: Moment, body_part: BodyPart) -> Int {
  kept.sum(other => {
    comes_first = other.operator_id == turn.operator_id
      and (other.slot.round <= turn.slot.round or not was.is_upcoming(other, now))
    if comes_first { Int(other.ratings.on(body_part)) } else { 0 }
  })
}

fn books_and_marks_only_at_work(before: State, after: State) -> Bool {
  all_changed_days(before, after, (date, was, day) => {
    day.turns.all(turn => {
      is_as_before = if turn.is_worked() { was.turns.has(turn) } else { was.has_booking(turn) }
      is_as_before or not after.rules_out(date, turn)
    })
  })
}

fn adds_no_absence(before: State, after: State) -> Bool {
  after.absences.all_changes(before.absences, (id, _, _) => {
    were = before.absences_of(id)
    after.absences_of(id).all(absence => were.has(absence))
  })
}

pub fn upcoming_turns_are_at_work(db: State, now: Moment) -> Bool {
  db.unfinished_dates(now).all(date => {
    day = db.days.get(date) else return true
    upcoming_are_at_work(db, date, day, now)
  })
}

pub fn upcoming_are_at_work(db: State, date: Date, day: Day, now: Moment) -> Bool {
  day.turns.all(turn => not day.is_upcoming(turn, now) or not db.rules_out(date, turn))
}

// Only the days of a new or changed absence are read, since a line can have years of them.
fn absences_spare_work(before: State, after: State) -> Bool {
  after.absences.all_changes(before.absences, (id, _, _) => {
    were = before.absences_of(id)
    after.absences_of(id).all(absence => were.has(absence) or spares_work(before, id, absence.span))
  })
}

pub fn spares_work(db: State, operator_id: Str, span: Span) -> Bool {
  db.days.all().from(span.first_day).through(span.last_day).keys().all(date => {
    day = db.days.get(date) else return true
    day.turns.all(turn => {
      not turn.is_worked()
        or turn.operator_id != operator_id
        or not span.covers(date, turn.slot.round)
    })
  })
}

fn closes_no_worked_day(before: State, after: State) -> Bool {
  before.days.all().keys().all(date => {
    if after.is_open(date) or not before.is_open(date) { return true }
    day = before.days.get(date) else return true
    day.turns.all(turn => not turn.is_worked())
  })
}

// A qualification comes from its sign-off and its worked turns, and from nothing else.
fn leaves_qualifications_alone(before: State, after: State) -> Bool {
  after.sign_offs.all_changes(before.sign_offs, (_, _, _) => false)
    and after.withdrawn.all_changes(before.withdrawn, (_, _, _) => false)
    and all_changed_days(before, after, (_, was, day) => {
      was.turns.all(turn => not turn.is_worked() or day.turns.has(turn))
        and day.turns.all(turn => not turn.is_worked() or was.turns.has(turn))
    })
}
