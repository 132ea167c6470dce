// Keeps the upcoming turns right when something that they were booked under changes, such as a
// rating, a limit, a qualification or who is at work.
part reopening_spec

import calls
import time { Date }
import server/backend { Staff, User }
import ../share/consent { Consent, Question, Warning }
import ../share/strain { BodyPart }
import ../share/wording { month_and_day }
import ./access
import ./day { Day, Turn, go_together }
import ./schedule { Round }
import ./state { State }
import ./turns { Booking }

const max_named_turns = 3

// A mutation calls this after its own edit. It reopens the turns that no longer fit. Unless the
// supervisor has agreed to that, it fails and names them, so that a typo can't empty the board.
pub fn settle(
  edit db: State,
  staff: Staff,
  now: Moment,
  consent: Consent?,
  rescheduled: [Date] = [],        // the days that get the schedule's rounds
  about_records: Warning? = none,  // what a withdrawal would leave behind
) {
  proved require have_no_started_turns(db, rescheduled, now)
  claim if succeeds { state.upcoming_turns_fit(db, now) }
  claim if succeeds { state.upcoming_turns_are_rated(db, now) }
  claim if succeeds { state.upcoming_turns_are_covered(db, now) }
  claim if succeeds { state.upcoming_turns_are_at_work(db, now) }
  claim identical(db, State { ..old db, days: db.days })
  claim every date: Date {
    is_left_alone(old db, db, date) or is_settled(old db, db, date, now)
  }

  claim every date: Date {
    if (old db).days.row(date) is some(was) and db.days.row(date) is some(day) {
      keeps_what_fits(db, date, was, day, now) and state.reopens_fairly(db, date, was, day, now)
    }
  }

  claim every date: Date {
    if (old db).days.row(date) is some(was) and db.days.row(date) is some(day) {
      is_rated_afresh(db, was, day, now)
    }
  }

  claim not rescheduled.is_empty() or every date: Date { keeps_rounds(old db, db, date) }

  // Nobody loses a turn unless it's in the list that the supervisor agreed to.
  claim if succeeds { loses_only_agreed_turns(old db, db, consent, about_records) }
  claim if succeeds and about_records is some(told) { consent?.includes(told.consent) == true }

  (unsettled, user) = (copy db, access.as_user(staff))
  dates = db.unfinished_dates(now)
  var reopened = List<Booking>()
  for done, date in dates {
    invariant every other: Date {
      if dates[..done].has(other) {
        is_settled(unsettled, db, other, now)
      } else {
        is_left_alone(unsettled, db, other)
      }
    }

    invariant every other in dates[..done] {
      if unsettled.days.row(other) is some(was) and db.days.row(other) is some(day) {
        state.day_is_covered(unsettled, other, day, now)
          and keeps_what_fits(unsettled, other, was, day, now)
      }
    }

    invariant every other in dates[..done] {
      if unsettled.days.row(other) is some(was) and db.days.row(other) is some(day) {
        is_rated_afresh(unsettled, was, day, now) and state.upcoming_are_rated(unsettled, day, now)
      }
    }

    invariant every other in dates[..done] {
      if db.days.row(other) is some(day) { state.upcoming_are_at_work(unsettled, other, day, now) }
    }

    invariant not rescheduled.is_empty() or every other: Date { keeps_rounds(unsettled, db, other) }
    invariant every other: Date { loses_only(reopened, unsettled, db, other) }

    was = unsettled.days.get(date) else continue
    day = rebooked(unsettled, user, date, was, now, rescheduled.has(date))
    reopened += was.turns.filter(turn => not day.has_booking(turn)).map(turn => Booking(date, turn))
    db.days.put(date, day)
  }

  prove every date in db.unfinished_dates(now) { dates.has(date) }
  prove every date in dates { state.day_fits(db, date, now) }
  prove every date in dates { state.day_is_rated(db, date, now) }
  prove every date in dates {
    if db.days.row(date) is some(day) { state.day_is_covered(db, date, day, now) }
  } by {
    settling_keeps_renewals(unsettled, db, date, now)
  }

  prove every date in dates {
    if unsettled.days.row(date) is some(was) and db.days.row(date) is some(day) {
      keeps_what_fits(db, date, was, day, now)
    }
  } by {
    settling_keeps_renewals(unsettled, db, date, now)
  }

  if unanswered(consent, about_records, warning(db, reopened)) is some(question) {
    fail question.refusal()
  }
}

// What the supervisor still has to be asked, or none if the change can be saved.
fn unanswered(consent: Consent?, about_records: Warning?, about_turns: Warning?) -> Warning? {
  match (about_records, about_turns) {
    (none, none) => none
    (none, some(turns)) => if consent == turns.consent { none } else { turns }
    (some(records), some(turns)) => {
      both = Warning {
        message: "{records.message} Withdrawing also reopens their upcoming turns. {turns.message}",
        consent: records.consent.and_also(turns.consent),
      }

      if consent == both.consent { none } else { both }
    }

    // They may have agreed to some turns too, which have since started.
    (some(records), none) => if consent?.includes(records.consent) == true { none } else { records }
  }
}

// Turns that have started stay as they are. The rest are booked again from the earliest on, so it's
// someone's later turns that give way.
fn rebooked(db: State, user: User, date: Date, was: Day, now: Moment, has_new_rounds: Bool) -> Day {
  require access.is_supervisor(user)
  proved require not (has_new_rounds and was.has_started_turn(now))
  claim is_rebooking(db, date, was, result, now)
  claim is_rated_afresh(db, was, result, now) and state.upcoming_are_rated(db, result, now)
  claim state.day_is_covered(db, date, result, now)
  claim state.upcoming_are_at_work(db, date, result, now)
  claim keeps_what_fits(db, date, was, result, now)
  claim has_new_rounds or identical(result.rounds, was.rounds)

  started = was.turns.filter(turn => not was.is_upcoming(turn, now))
  upcoming = was.turns.filter(turn => was.is_upcoming(turn, now))
  rounds = if has_new_rounds { db.schedule.rounds_on(date) } else { was.rounds }
  var day = Day { ..was, rounds, turns: started }
  in_order = upcoming.sorted_by(turn => turn.slot.round)
  prove rounds.size >= min(was.rounds.size, db.schedule.rounds.size)
  prove not was.is_orderly() or every i in 0..in_order.size {
    every j in 0..i { go_together(in_order[j], in_order[i]) }
  }

  for done, turn in in_order {
    invariant identical(day.rounds, rounds) and adds_nothing(was, day)
    invariant is_rated_afresh(db, was, day, now) and state.upcoming_are_rated(db, day, now)
    invariant keeps_started(was, day, now)
    invariant state.day_is_covered(db, date, day, now)
    invariant state.upcoming_are_at_work(db, date, day, now)
    invariant every id: Text {
      day.is_within(id, state.own_limits(db, id, date)) or is_spared(was, day, id, now)
    }

    // These show that a turn is only left out for a reason, which later bookings don't take away.
    invariant every i in done..in_order.size { comes_after(was, day, in_order[i], now) }
    invariant not was.is_orderly() or every i in done..in_order.size {
      every kept in day.turns { go_together(kept, in_order[i]) }
    }

    invariant not was.is_orderly() or every i in 0..done {
      day.has_booking(in_order[i]) or is_unfit(db, date, was, day, in_order[i], now)
    }

    proof all_strain_comes_first(was, day, turn, now)
    spec so_far = day

    Turn { slot, operator_id, .. } = turn
    station = db.stations.get(slot.station_id) else continue
    if slot.round >= day.rounds.size or station.is_retired or not db.is_on_crew(operator_id) {
      continue
    }

    if not db.is_qualified(operator_id, slot.station_id, date) { continue }
    if db.rules_out(date, turn) { continue }

    // New rounds may have moved it into the past.
    rated = Turn { ..turn, ratings: station.ratings_for(day, slot.round, now) }
    day.book(rated, access.limits(db, user, operator_id, date)) catch _ {
      prove not was.is_orderly()
        or state.passes_a_limit(db, date, was, rounds, day.turns, turn, now)
      continue
    }

    proof stays_over_limit(db, date, was, rounds, so_far.turns, rated, now)
  }

  day.taken_back += upcoming.filter(turn => not day.has_booking(turn))
  day
}

fn warning(db: State, reopened: [Booking]) -> Warning? {
  if reopened.is_empty() { return none }

  turns = reopened.size.with_noun("booked turn", "booked turns")
  Warning {
    message: "{turns} would no longer fit: {named(db, reopened)}.",
    consent: consent_to(reopened),
  }
}

fn consent_to(reopened: [Booking]) -> Consent {
  listed =
    reopened.map(it => Text("{it.date} {it.slot.round} {it.slot.station_id} {it.operator_id}"))
  Question.reopen.about(listed.join(","))
}

// A mutation that may rule out turns on these days calls this before `settle`, since no consent can
// make up for it.
pub fn check_spares_work(db: State, dates: [Date]) {
  claim succeeds == every date in dates {
    if db.days.row(date) is some(day) {
      every turn in day.turns { not (turn.is_worked() and db.rules_out(date, turn)) }
    }
  }

  worked = dates.flat_map(date => {
    ruled_out = db.day(date).turns.filter(turn => turn.is_worked() and db.rules_out(date, turn))
    ruled_out.map(turn => Booking(date, turn))
  })

  if not worked.is_empty() {
    fail calls.invalid("That would rule out what's marked as worked: {named(db, worked)}.")
  }
}

fn named(db: State, bookings: [Booking]) -> Text {
  var names = bookings[..min(bookings.size, max_named_turns)].map(booking => describe(db, booking))
  if bookings.size > max_named_turns { names.push("and {bookings.size - max_named_turns} more") }
  names.join("; ")
}

fn describe(db: State, booking: Booking) -> Text {
  (person, station) = (db.name_of(booking.operator_id), db.station_name(booking.slot.station_id))
  "{person} at {station} on {month_and_day(booking.date)}, round {booking.slot.round + 1}"
}
