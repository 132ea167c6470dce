// These tests break each rule in state/ on purpose. The mutations never do, so nothing else
// would notice if a rule were weakened or removed.
import ./helpers/values { march, turn, utc }

// Ann and Bo are qualified for the press and the welder all March. Ann is on the press for today's
// first round, which is over, and for its third.
fn sample_state() -> State {
  var sample = State {}
  sample.stations.put("press", station(8))
  sample.stations.put("weld", station(1))
  for id in ["ann", "bo"] {
    sample.crew.put(id, CrewMember { name: id })
    for station_id in ["press", "weld"] {
      sample.sign_offs.put((id, station_id), Term { since: march(1), through: march(31) })
    }
  }

  force(edit sample, turn("ann", 0, "press", 8, 8, 8))
  force(edit sample, turn("ann", 2, "press", 8, 8, 8))
  sample
}

fn station(rating: strain.Rating) -> Station {
  ratings = Ratings { wrists: rating, shoulders: rating, back: rating }
  Station { name: "Station", ratings, lapse_days: 30 }
}

// Adds a turn to today without any checks.
fn force(edit db: State, added: Turn) {
  var today = db.day(march(1))
  today.turns.push(added)
  db.days.put(march(1), today)
}

fn rate(edit db: State, station_id: Str, ratings: Ratings) {
  _ = db.stations.update(station_id, rated => rated.rate(ratings, utc(1, "09:00")))
}

// The same as `force`, after rating the turn's station to match it.
fn rate_and_force(edit db: State, added: Turn) {
  rate(edit db, added.slot.station_id, added.ratings)
  force(edit db, added)
}

fn edit_today(edit db: State, make_edit: fn(edit Day)) {
  _ = db.days.update(march(1), today => make_edit(edit today))
}

// Returns the rule that `user_id` breaks with this edit, or "". Sam is the supervisor.
fn broken_by(user_id: Str, make_edit: fn(edit State)) -> Text {
  broken_in(sample_state(), user_id, make_edit)
}

fn broken_in(before: State, user_id: Str, make_edit: fn(edit State)) -> Text {
  role = if user_id == "sam" { Role.supervisor } else { Role.operator }
  var after = copy before, tx = saved_state.fake_tx(user_id, utc(1, "09:00"), role.rank())
  make_edit(edit after)
  saved_state.run_rules(before, after, edit tx)
  if tx.broken_rule is some(rule) { "{rule.text()}" } else { "" }
}

test "only a supervisor sets up the line" {
  change = each(0..10)
  expect broken_by("ann", db => change_setup(edit db, change))
    == "only a supervisor sets up the line"
  expect broken_by("sam", db => change_setup(edit db, change)) == ""
}

fn change_setup(edit db: State, change: Int) {
  match change {
    0 => db.stations.put("pack", station(8))
    1 => db.crew.put("bo", CrewMember { name: "Bo" })
    2 => db.set_limits(march(1), Limits { wrists: 99, shoulders: 99, back: 99 })
    3 => db.sign_offs.put(("ann", "pack"), Term { since: march(1), through: march(9) })
    4 => put_on_light_duty(edit db, "bo")
    5 => db.withdrawn.put(("ann", "pack"), Term { since: march(1), through: march(9) })
    6 => put_away(edit db, "bo", Span { first_day: march(1), last_day: march(9) })
    7 => db.set_weekdays(march(2), [:monday])
    8 => db.single_dates.put(march(2), :closed)
    else => db.schedule.time_zone = "Europe/Berlin"
  }
}

test "an operator only changes their own upcoming turns" {
  rule = "an operator only claims or gives back their own turns, before they start"
  expect broken_by("bo", db => force(edit db, turn("bo", 1, "weld"))) == ""
  expect broken_by("bo", db => force(edit db, turn("bo", 0, "weld"))) == rule
  expect broken_by("ann", db => force(edit db, turn("bo", 1, "weld"))) == rule
  expect broken_by("ann", db => edit_today(edit db, today => today.turns.truncate(1))) == ""
  expect broken_by("bo", db => edit_today(edit db, today => today.turns.truncate(1))) == rule
  expect broken_by("ann", db => db.days.remove(march(1))) == rule
}

test "an operator doesn't move a round, or make up a new day's" {
  rule = "an operator doesn't change a day's rounds"

  // Ann could then give back the turn that she has worked, and be rid of its strain.
  expect broken_by("ann", db => edit_today(edit db, today => { today.rounds[0].starts += 3h }))
    == rule

  (rounds, claimed) = (schedule.usual_schedule().rounds_on(march(2)), turn("ann", 1, "weld"))
  expect broken_by("ann", db => db.days.put(march(2), Day { rounds, turns: [claimed] })) == ""
  expect broken_by("ann", db => db.days.put(march(3), Day { rounds, turns: [claimed] })) == rule
}

test "a supervisor moves a round only by changing the schedule" {
  (time_zone, broken) =
    each(("UTC", "only a new schedule changes a day's rounds"), ("Asia/Tokyo", ""))
  var planned = sample_state()
  planned.days.put(march(2), planned.day(march(2)))
  moving = broken_in(planned, "sam", db => {
    db.schedule.time_zone = time_zone
    _ = db.days.update(march(2), day => { day.rounds[0].starts -= 9h })
  })

  expect moving == broken
}

test "today doesn't go back from a day whose work has begun" {
  rule = "only a new schedule takes today back, and never from a day whose work has begun"
  evenings = Schedule { time_zone: "Etc/GMT+12", rounds: [schedule.hours("22:00", "23:00")] }
  expect broken_by("sam", db => { db.schedule = evenings }) == rule
  expect broken_in(State {}, "sam", db => { db.schedule = evenings }) == ""
}

test "an operator clears a lost turn only by claiming it again, and adds none" {
  rule = "an operator only changes the list of lost turns by claiming their own again"
  lost = turn("bo", 1, "weld")
  var told = sample_state()
  edit_today(edit told, today => today.taken_back.push(lost))
  expect broken_by("bo", db => edit_today(edit db, today => today.taken_back.push(lost))) == rule
  expect broken_in(told, "bo", db => edit_today(edit db, today => today.taken_back.push(lost)))
    == rule
  expect broken_in(
    told,
    each("ann", "bo"),
    db => edit_today(edit db, today => today.taken_back.clear()),
  ) == rule

  reclaiming = broken_in(told, "bo", db => {
    force(edit db, lost)
    edit_today(edit db, today => today.taken_back.clear())
  })

  expect reclaiming == ""
}

test "nobody is booked beyond a daily limit" {
  expect broken_by("sam", db => rate_and_force(edit db, turn("ann", 1, "weld", 4, 4, 4))) == ""
  too_hard = each(
    turn("ann", 1, "weld", wrists: 5),
    turn("ann", 1, "weld", shoulders: 5),
    turn("ann", 1, "weld", back: 5),
  )
  expect broken_by("sam", db => rate_and_force(edit db, too_hard))
    == "nobody is booked beyond a daily limit"
}

test "a turn can't be saved with lighter ratings than its station's, or be given them later" {
  rule = "a turn gets its ratings from its station"
  expect broken_by("bo", db => force(edit db, turn("bo", 1, "press", 8, 8, 8))) == ""
  light = each(turn("bo", 1, "press", 0, 0, 0), turn("bo", 1, "press", 8, 8, 7))
  expect broken_by("bo", db => force(edit db, light)) == rule

  index = each(0, 1)
  lightened = broken_by("sam", db => {
    edit_today(edit db, today => { today.turns[index].ratings = light.ratings })
  })

  expect lightened == rule
}

test "a turn that has started isn't given ratings from after its start" {
  rule = "a turn gets its ratings from its station"
  var harder = sample_state()
  force(edit harder, turn("bo", 0, "weld"))
  rate(edit harder, "weld", station(2).ratings)
  expect broken_in(harder, "sam", db => {
    edit_today(edit db, today => { today.turns[2].ratings = station(2).ratings })
  }) == rule

  edit_today(edit harder, today => today.turns.truncate(2))
  (round, rating, broken) = each((0, 1, ""), (0, 2, rule), (1, 1, rule), (1, 2, ""))
  entered = turn("bo", round, "weld", rating, rating, rating)
  expect broken_in(harder, "sam", db => force(edit db, entered)) == broken
}

test "a round isn't moved without rating its turns for the new start" {
  var planned = sample_state()
  rate(edit planned, "weld", station(2).ratings)
  planned.days.put(march(2), Day {
    ..planned.day(march(2)),
    turns: [turn("bo", 0, "weld", 2, 2, 2)],
  })

  (earlier_by, broken) =
    each((9h, ""), (23h, "a turn whose round is moved gets the ratings of its new start"))
  moving = broken_in(planned, "sam", db => {
    db.schedule.time_zone = "Asia/Tokyo"
    _ = db.days.update(march(2), day => { day.rounds[0].starts -= earlier_by })
  })

  expect moving == broken
}

test "a station's past ratings aren't rewritten or dropped" {
  rule = "a station's past ratings stay as they were"
  expect broken_by("sam", db => db.stations.put("weld", station(2))) == rule

  var harder = sample_state()
  _ = harder.stations.update("weld", weld => weld.rate(station(2).ratings, utc(1, "08:00")))
  expect broken_in(harder, "sam", db => db.stations.put("weld", station(2))) == rule
  expect broken_in(harder, "sam", db => rate(edit db, "weld", station(3).ratings)) == ""
}

test "a round that starts just as its station is rated anew has the old ratings, as its turn does" {
  (day, starts) = (sample_state().day(march(1)), utc(1, "09:15"))
  (rated_at, wrists) = each((starts - 1ms, 2), (starts, 8))
  var press = station(8)
  press.rate(station(2).ratings, rated_at)
  expect press.ratings_for(day, 1, starts + 1h).wrists == wrists
}

test "a station isn't rated anew without its upcoming turns" {
  expect broken_by("sam", db => rate(edit db, "press", station(9).ratings))
    == "a new rating reaches every upcoming turn"

  with_its_turn = broken_by("sam", db => {
    rate(edit db, "press", station(9).ratings)
    edit_today(edit db, today => { today.turns[1].ratings = station(9).ratings })
  })

  expect with_its_turn == ""
}

test "a change of setup doesn't remove, rate, mark or move a turn that has started" {
  harm = each(0..4)
  broken = broken_by("sam", db => {
    rate(edit db, "press", station(7).ratings)
    edit_today(edit db, today => {
      today.turns[1].ratings = station(7).ratings
      match harm {
        0 => _ = today.turns.remove(0)
        1 => today.turns[0].ratings = station(7).ratings
        2 => today.turns[0].status = :worked(march(31))
        else => today.rounds[0].starts += 1m
      }
    })
  })

  // Only the first rule that's broken is named.
  expect broken
    == if harm == 1 {
      "a turn gets its ratings from its station"
    } else {
      "a change of setup leaves started and worked turns as they were"
    }
}

test "a worked turn isn't removed, though its mark can be" {
  var worked = sample_state()
  mark(edit worked, 0, march(31))
  expect broken_in(worked, "sam", db => db.days.remove(march(1)))
    == "a worked turn stays on the board"
  expect broken_in(worked, "sam", db => unmark(edit db, 0)) == ""
}

test "only a qualified person is booked" {
  expect broken_by("sam", db => force(edit db, turn("cy", 1, "weld")))
    == "only a qualified person is booked"
}

fn withdraw(edit db: State, station_id: Str) {
  db.withdrawn.put(("ann", station_id), db.sign_offs.get(("ann", station_id)) else never)
  db.sign_offs.remove(("ann", station_id))
}

test "a qualification isn't withdrawn from under an upcoming turn" {
  expect broken_by("sam", db => withdraw(edit db, "weld")) == ""
  expect broken_by("sam", db => withdraw(edit db, "press"))
    == "no upcoming turn outlives its qualification"
}

test "a mark isn't taken back from under an upcoming turn that rests on it" {
  var renewed = sample_state()
  renewed.sign_offs.put(("ann", "press"), Term { since: march(1), through: march(2) })
  mark(edit renewed, 0, march(31))

  (date, broken) = each((march(2), ""), (march(3), "no upcoming turn outlives its qualification"))
  renewed.days.put(date, Day { ..renewed.day(date), turns: [turn("ann", 0, "press", 8, 8, 8)] })
  expect broken_in(renewed, "sam", db => unmark(edit db, 0)) == broken
}

test "a turn can't be shared or taken over" {
  expect broken_by("sam", db => force(edit db, turn("bo", 2, "press"))) != ""
  expect broken_by("sam", db => edit_today(edit db, today => { today.turns[1].operator_id = "bo" }))
    == "only an open turn is booked"
}

test "a person is in one place, and moves on at each break" {
  clashing = each(turn("ann", 2, "weld"), turn("ann", 3, "press"))
  var light_work = sample_state()  // so that neither turn passes a limit
  light_work.stations.put("press", station(1))
  broken = broken_in(light_work, "sam", db => force(edit db, clashing))
  expect broken.starts_with("a turn has one person")
}

fn mark(edit db: State, index: Int, through: Date?) {
  edit_today(edit db, today => { today.turns[index].status = :worked(through) })
}

fn unmark(edit db: State, index: Int) {
  edit_today(edit db, today => { today.turns[index].status = :booked })
}

test "only a supervisor marks a turn, after it starts, and for no more than the station's period" {
  rule = "a turn is marked only once it has started, and renews for its station's period"
  expect broken_by("sam", db => mark(edit db, 0, march(31))) == ""
  expect broken_by("sam", db => mark(edit db, 1, march(31))) == rule
  expect broken_by("sam", db => mark(edit db, 0, schedule.days_after(march(31), 1))) == rule
  expect broken_by("ann", db => mark(edit db, 0, march(31))).starts_with("an operator only")
}

test "a mark renews for the whole period, unless there's no qualification to renew" {
  rule = "a turn is marked only once it has started, and renews for its station's period"
  expect broken_by("sam", db => mark(edit db, 0, march(30))) == rule
  expect broken_by("sam", db => mark(edit db, 0, none)) == rule

  var withdrawn = sample_state()
  withdrawn.sign_offs.remove(("ann", "press"))
  expect broken_in(withdrawn, "sam", db => mark(edit db, 0, march(31))) == rule
  expect broken_in(withdrawn, "sam", db => mark(edit db, 0, none)) == ""
}

test "a mark's renewal takes effect" {
  broken = broken_by("sam", db => {
    mark(edit db, 0, march(31))
    edit_today(edit db, today => today.turns.truncate(1))
    db.sign_offs.remove(("ann", "press"))
  })

  expect broken == "a mark's renewal takes effect"
}

// Few days, so that turns share one, and periods that differ, so that an older turn can renew
// furthest.
type FewDays = Int where 1 <= it <= 4
data PastTurn { day: FewDays, is_anns: Bool, is_at_press: Bool, renews_for: LapseDays? }

test "a qualification runs to the furthest renewal of that person at that station" (
  history: List<PastTurn>,
  unmarked_day: FewDays?,
) {
  var db = sample_state(), furthest = march(31)
  for past in history {
    through = past.renews_for.map(days => schedule.days_after(march(past.day), days))

    // One id begins with the other, in case the index were searched by a prefix.
    held = turn(
      if past.is_anns { "ann" } else { "anna" },
      0,
      if past.is_at_press { "press" } else { "press2" },
    )
    var day = db.day(march(past.day))
    day.turns.push(Turn { ..held, status: :worked(through) })
    db.days.put(march(past.day), day)
    if past.is_anns
        and past.is_at_press
        and unmarked_day != past.day
        and through is some(date)
        and date > furthest {
      furthest = date
    }
  }

  if unmarked_day is some(number) {
    _ = db.days.update(march(number), day => {
      for edit held in day.turns { held.status = :booked }
    })
  }

  expect db.qualification("ann", "press") == Term { since: march(1), through: furthest }
}

test "a sign-off doesn't renew a current qualification" {
  longer = Term { since: march(1), through: schedule.days_after(march(31), 1) }
  expect broken_by("sam", db => db.sign_offs.put(("ann", "press"), longer))
    == "a sign-off doesn't renew a current qualification"
}

const no_added_time =
  "a sign-off is remembered and isn't lengthened until it lapses, even if it's withdrawn"

test "a withdrawn sign-off isn't forgotten or lengthened" {
  expect broken_by("sam", db => db.sign_offs.remove(("ann", "weld"))) == no_added_time

  var withdrawn = sample_state()
  withdraw(edit withdrawn, "weld")
  longer = Term { since: march(1), through: schedule.days_after(march(31), 1) }
  expect broken_in(withdrawn, "sam", db => db.withdrawn.remove(("ann", "weld"))) == no_added_time
  expect broken_in(withdrawn, "sam", db => db.withdrawn.put(("ann", "weld"), longer))
    == no_added_time
}

test "a withdrawn sign-off is recorded again for longer only if it would have lapsed" {
  february = Term {
    since: schedule.days_after(march(1), -28),
    through: schedule.days_after(march(1), -1),
  }

  (was_through, renewed_through, through, broken) = each<(Date, Date?, Date, Text)>(
    (march(1), none, march(1), ""),
    (march(1), none, march(2), no_added_time),
    (february.through, none, march(31), ""),
    (february.through, some(march(31)), march(31), no_added_time),
  )

  var withdrawn = sample_state()
  withdrawn.sign_offs.put(("ann", "press"), Term { ..february, through: was_through })
  mark(edit withdrawn, 0, renewed_through)
  withdraw(edit withdrawn, "press")
  again = Term { since: march(1), through }
  expect broken_in(withdrawn, "sam", db => db.sign_offs.put(("ann", "press"), again)) == broken
}

fn put_away(edit db: State, id: Str, span: Span) {
  db.absences.put(id, [Absence { id: "a", span }])
}

fn put_on_light_duty(edit db: State, id: Str) {
  limits = Limits { wrists: 5, shoulders: 5, back: 5 }
  db.light_duties.put(id, Private(id, LightDuty { limits, since: march(1), through: none }))
}

test "nobody is booked beyond their light duty" {
  broken = broken_by("sam", db => {
    put_on_light_duty(edit db, "bo")
    rate_and_force(edit db, turn("bo", 1, "weld", back: 6))
  })

  expect broken == "nobody is booked beyond a daily limit"
}

test "a limit isn't lowered under an upcoming turn" {
  rule = "a new limit leaves no upcoming turn over it"
  expect broken_by("sam", db => db.set_limits(march(1), Limits {
    wrists: 16,
    shoulders: 16,
    back: 16,
  })) == ""

  expect broken_by("sam", db => db.set_limits(march(1), Limits {
    wrists: 16,
    shoulders: 15,
    back: 16,
  })) == rule

  expect broken_by("sam", db => put_on_light_duty(edit db, "ann")) == rule
}

fn all_at(limit: strain.Limit) -> Limits { Limits { wrists: limit, shoulders: limit, back: limit } }

// A change of time zone can take today back by a day.
test "the limits that were set last win, even if they're dated the same day or an earlier one" {
  var db = State {}
  for (day, limit) in [(2, 11), (4, 12), (4, 13), (7, 14), (6, 15)] {
    db.set_limits(march(day), all_at(limit))
  }

  expect march(1).through(march(8)).map(date => Int(db.limits_on(date).back))
    == [20, 11, 11, 13, 13, 15, 15, 15]
  expect db.limits_on(Date.of(9999, 12, 31) else never) == all_at(15)
}

fn reopen(edit db: State, index: Int) {
  edit_today(edit db, today => today.taken_back.push(today.turns.remove(index)))
}

test "reopening spares a turn that still fits, takes the later of two, and tells whoever lost it" {
  rule = "only a turn that no longer fits is reopened, and it's listed as lost"
  var busy = sample_state()
  force(edit busy, turn("ann", 3, "weld"))  // Her three turns come to 17.

  (limit, index, broken) = each((16, 2, ""), (17, 2, rule), (16, 1, rule), (15, 1, ""))
  lowering = broken_in(busy, "sam", db => {
    db.set_limits(march(1), all_at(limit))
    reopen(edit db, index)
  })

  expect lowering == broken

  untold = broken_in(busy, "sam", db => {
    db.set_limits(march(1), all_at(16))
    edit_today(edit db, today => today.turns.truncate(2))
  })

  expect untold == rule
}

test "taking a mark back spares a turn that didn't rest on it" {
  var worked = sample_state()
  mark(edit worked, 0, march(31))
  broken = broken_in(worked, "sam", db => {
    unmark(edit db, 0)
    reopen(edit db, 1)
  })

  expect broken == "only a turn that no longer fits is reopened, and it's listed as lost"
}

// These are the ways to rule out one of today's rounds for someone.
type Cause = absence | weekday | single_date

fn rule_out(edit db: State, cause: Cause, id: Str, round_number: Int) {
  match cause {
    :absence => put_away(edit db, id, Span {
      first_day: march(1),
      first_round: round_number,
      last_day: march(1),
      last_round: round_number,
    })
    :weekday => db.set_weekdays(march(1), [:tuesday])
    :single_date => db.single_dates.put(march(1), :closed)
  }
}

test "a turn that's ruled out isn't claimed, entered late or marked" {
  rule = "a turn that's ruled out isn't booked or marked as worked"
  cause = each(Cause.all)
  var upcoming = sample_state(), started = sample_state()
  rule_out(edit upcoming, cause, "bo", 2)
  expect broken_in(upcoming, "bo", db => force(edit db, turn("bo", 1, "weld"))) == rule

  for id in ["ann", "bo"] { rule_out(edit started, cause, id, 1) }
  expect broken_in(started, "sam", db => force(edit db, turn("bo", 0, "weld"))) == rule
  expect broken_in(started, "sam", db => mark(edit db, 0, march(31))) == rule
  expect broken_in(started, "sam", db => reopen(edit db, 0)) == ""
}

test "an upcoming turn is reopened if it's ruled out, and not otherwise" {
  cause = each(Cause.all)
  expect broken_by("sam", db => rule_out(edit db, cause, "ann", 3))
    == "an absence or a closed day leaves no upcoming turn ruled out"
  expect broken_by("sam", db => {
    rule_out(edit db, cause, "ann", 3)
    reopen(edit db, 1)
  }) == ""

  expect broken_by("sam", db => {
    rule_out(edit db, :absence, "ann", 4)
    reopen(edit db, 1)
  }) == "only a turn that no longer fits is reopened, and it's listed as lost"
}

test "a worked turn isn't ruled out" {
  var worked = sample_state()
  mark(edit worked, 0, march(31))
  reopen(edit worked, 1)
  cause = each(Cause.all)
  expect broken_in(worked, "sam", db => rule_out(edit db, cause, "ann", 1))
    == "an absence or a closed day rules out no worked turn"
  (id, round_number) = each(("ann", 2), ("bo", 1))
  expect broken_in(worked, "sam", db => rule_out(edit db, :absence, id, round_number)) == ""
}

test "an absence or a closed day doesn't change a qualification" {
  cause = each(Cause.all)
  broken = broken_by("sam", db => {
    rule_out(edit db, cause, "ann", 3)
    reopen(edit db, 1)
    withdraw(edit db, "weld")
  })

  expect broken == "an absence or a closed day changes no qualification"
}

// The rules about upcoming turns look only at these days.
test "a day counts as unfinished until its last round starts, in the furthest zones too" {
  time_zone = each("Etc/GMT+12", "UTC", "Pacific/Kiritimati")
  rounds = each(
    [schedule.hours("23:58", "23:59"), schedule.hours("23:56", "23:57")],
    [schedule.hours("00:00", "00:01"), schedule.hours("00:01", "00:02")],
  )

  var db = State { schedule: Schedule { time_zone, rounds } }
  expect db.schedule.problem() is none
  dates = [march(2), march(16), Date.of(2028, 1, 1) else never]
  for date in dates { db.days.put(date, db.day(date)) }
  expect db.unfinished_dates(db.day(march(2)).rounds[1].starts) == dates
}
