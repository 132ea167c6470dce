// Keeps the upcoming turns right when something that they were booked under changes, such as a
// rating, a limit, a qualification or who is at work.
part reopening_spec

import calls
import time { Date }
import server/backend { Staff, User }
import ../share/consent { Consent, Question, Warning }
import ../share/strain { BodyPart }
import ../share/wording { month_and_day }
import ./access
import ./day { Day, Turn, go_together }
import ./schedule { Round }
import ./state { State }
import ./turns { Booking }

const max_named_turns = 3

// A mutation calls this after its own edit. It reopens the turns that no longer fit. Unless the
// supervisor has agreed to that, it fails and names them, so that a typo can't empty the board. The
// days that are `rescheduled` get the schedule's rounds.
pub fn settle(
  edit db: State,
  staff: Staff,
  now: Moment,
  consent: Consent?,
  rescheduled: [Date] = [],
) {
  proved require have_no_started_turns(db, rescheduled, now)

  // Nobody loses a turn unless it's in the list that the supervisor agreed to.
  claim if succeeds { loses_only_agreed_turns(old db, db, consent) }

  about_turns = reopen_unfit_turns(edit db, staff, now, rescheduled) else return
  if consent != about_turns.consent { fail about_turns.refusal() }
}

// The same, for a withdrawal that leaves records behind. That always needs agreement, and one
// question covers the records and any turns.
pub fn settle_withdrawal(
  edit db: State,
  staff: Staff,
  now: Moment,
  consent: Consent?,
  about_records: Warning,
) {
  claim if succeeds {
    loses_only_agreed_turns(old db, db, none) or any to_turns: Consent {
      loses_only_agreed_turns(old db, db, to_turns)
        and consent == about_records.consent.and_also(to_turns)
    }
  }

  if reopen_unfit_turns(edit db, staff, now, []) is some(about_turns) {
    about_both = Warning {
      message: "{about_records.message} Withdrawing also reopens their upcoming turns. "
        + about_turns.message,
      consent: about_records.consent.and_also(about_turns.consent),
    }

    if consent != about_both.consent { fail about_both.refusal() }
  } else {
    // They may have agreed to some turns too, which have since started.
    if consent?.includes(about_records.consent) != true { fail about_records.refusal() }
  }
}

// Returns what the supervisor has to agree to, or none if every turn still fits.
fn reopen_unfit_turns(edit db: State, staff: Staff, now: Moment, rescheduled: [Date]) -> Warning? {
  proved require have_no_started_turns(db, rescheduled, now)
  claim state.upcoming_turns_fit(db, now)
  claim state.upcoming_turns_are_rated(db, now)
  claim state.upcoming_turns_are_covered(db, now)
  claim state.upcoming_turns_are_at_work(db, now)
  claim identical(db, State { ..old db, days: db.days })
  claim every date: Date {
    is_left_alone(old db, db, date) or is_settled(old db, db, date, now)
  }

  claim every date: Date {
    if (old db).days.row(date) is some(was) and db.days.row(date) is some(day) {
      keeps_what_fits(db, date, was, day, now) and state.reopens_fairly(db, date, was, day, now)
    }
  }

  claim every date: Date {
    if (old db).days.row(date) is some(was) and db.days.row(date) is some(day) {
      is_rated_afresh(db, was, day, now)
    }
  }

  claim not rescheduled.is_empty() or every date: Date { keeps_rounds(old db, db, date) }
  claim loses_only_agreed_turns(old db, db, result?.consent)

  (unsettled, user) = (copy db, access.as_user(staff))
  dates = db.unfinished_dates(now)
  var reopened = List<Booking>()
  for done, date in dates {
    invariant every other: Date {
      if dates[..done].has(other) {
        is_settled(unsettled, db, other, now)
      } else {
        is_left_alone(unsettled, db, other)
      }
    }

    invariant every other in dates[..done] {
      if unsettled.days.row(other) is some(was) and db.days.row(other) is some(day) {
        state.day_is_covered(unsettled, other, day, now)
          and keeps_what_fits(unsettled, other, was, day, now)
      }
    }

    invariant every other in dates[..done] {
      if unsettled.days.row(other) is some(was) and db.days.row(other) is some(day) {
        is_rated_afresh(unsettled, was, day, now) and state.upcoming_are_rated(unsettled, day, now)
      }
    }

    invariant every other in dates[..done] {
      if db.days.row(other) is some(day) { state.upcoming_are_at_work(unsettled, other, day, now) }
    }

    invariant not rescheduled.is_empty() or every other: Date { keeps_rounds(unsettled, db, other) }
    invariant every other: Date { loses_only(reopened, unsettled, db, other) }

    was = unsettled.days.get(date) else continue
    day = rebooked(unsettled, user, date, was, now, rescheduled.has(date))
    reopened += was.turns.filter(turn => not day.has_booking(turn)).map(turn => Booking(date, turn))
    db.days.put(date, day)
  }

  prove every date in db.unfinished_dates(now) { dates.has(date) }
  prove every date in dates { state.day_fits(db, date, now) }
  prove every date in dates { state.day_is_rated(db, date, now) }
  prove every date in dates {
    if db.days.row(date) is some(day) { state.day_is_covered(db, date, day, now) }
  } by {
    settling_keeps_renewals(unsettled, db, date, now)
  }

  prove every date in dates {
    if unsettled.days.row(date) is some(was) and db.days.row(date) is some(day) {
      keeps_what_fits(db, date, was, day, now)
    }
  } by {
    settling_keeps_renewals(unsettled, db, date, now)
  }

  if reopened.is_empty() { none } else { warning(db, reopened) }
}

// Turns that have started stay as they are. The rest are booked again from the earliest on, so it's
// someone's later turns that give way.
fn rebooked(db: State, user: User, date: Date, was: Day, now: Moment, has_new_rounds: Bool) -> Day {
  require access.is_supervisor(user)
  proved require not (has_new_rounds and was.has_started_turn(now))
  claim is_rebooking(db, date, was, result, now)
  claim is_rated_afresh(db, was, result, now) and state.upcoming_are_rated(db, result, now)
  claim state.day_is_covered(db, date, result, now)
  claim state.upcoming_are_at_work(db, date, result, now)
  claim keeps_what_fits(db, date, was, result, now)
  claim has_new_rounds or identical(result.rounds, was.rounds)

  started = was.turns.filter(turn => not was.is_upcoming(turn, now))
  upcoming = was.turns.filter(turn => was.is_upcoming(turn, now))
  rounds = if has_new_rounds { db.schedule.rounds_on(date) } else { was.rounds }
  var day = Day { ..was, rounds, turns: started }
  in_order = upcoming.sorted_by(turn => turn.slot.round)
  prove rounds.size >= min(was.rounds.size, db.schedule.rounds.size)
  prove not was.is_orderly() or every i in 0..in_order.size {
    every j in 0..i { go_together(in_order[j], in_order[i]) }
  }

  for done, turn in in_order {
    invariant identical(day.rounds, rounds) and adds_nothing(was, day)
    invariant is_rated_afresh(db, was, day, now) and state.upcoming_are_rated(db, day, now)
    invariant keeps_started(was, day, now)
    invariant state.day_is_covered(db, date, day, now)
    invariant state.upcoming_are_at_work(db, date, day, now)
    invariant every id: Text {
      day.is_within(id, state.own_limits(db, id, date)) or is_spared(was, day, id, now)
    }

    // These show that a turn is only left out for a reason, which later bookings don't take away.
    invariant every i in done..in_order.size { comes_after(was, day, in_order[i], now) }
    invariant not was.is_orderly() or every i in done..in_order.size {
      every kept in day.turns { go_together(kept, in_order[i]) }
    }

    invariant not was.is_orderly() or every i in 0..done {
      day.has_booking(in_order[i]) or is_unfit(db, date, was, day, in_order[i], now)
    }

    proof all_strain_comes_first(was, day, turn, now)
    spec so_far = day

    Turn { slot, operator_id, .. } = turn
    station = db.stations.get(slot.station_id) else continue
    if slot.round >= day.rounds.size or station.is_retired or not db.is_on_crew(operator_id) {
      continue
    }

    if not db.is_qualified(operator_id, slot.station_id, date) { continue }
    if db.rules_out(date, turn) { continue }

    // New rounds may have moved it into the past.
    rated = Turn { ..turn, ratings: station.ratings_for(day, slot.round, now) }
    day.book(rated, access.limits(db, user, operator_id, date)) catch _ {
      prove not was.is_orderly()
        or state.passes_a_limit(db, date, was, rounds, day.turns, turn, now)
      continue
    }

    proof stays_over_limit(db, date, was, rounds, so_far.turns, rated, now)
  }

  day.taken_back += upcoming.filter(turn => not day.has_booking(turn))
  day
}

fn warning(db: State, reopened: [Booking]) -> Warning {
  turns = reopened.size.with_noun("booked turn", "booked turns")
  Warning {
    message: "{turns} would no longer fit: {named(db, reopened)}.",
    consent: consent_to(reopened),
  }
}

fn consent_to(reopened: [Booking]) -> Consent {
  listed =
    reopened.map(it => Text("{it.date} {it.slot.round} {it.slot.station_id} {it.operator_id}"))
  Question.reopen.about(listed.join(","))
}

// A mutation that may rule out turns on these days calls this before `settle`, since no consent can
// make up for it.
pub fn check_spares_work(db: State, dates: [Date]) {
  claim succeeds == every date in dates {
    if db.days.row(date) is some(day) {
      every turn in day.turns { not (turn.is_worked() and db.rules_out(date, turn)) }
    }
  }

  worked = dates.flat_map(date => {
    ruled_out = db.day(date).turns.filter(turn => turn.is_worked() and db.rules_out(date, turn))
    ruled_out.map(turn => Booking(date, turn))
  })

  if not worked.is_empty() {
    fail calls.invalid("That would rule out what's marked as worked: {named(db, worked)}.")
  }
}

fn named(db: State, bookings: [Booking]) -> Text {
  var names = bookings[..min(bookings.size, max_named_turns)].map(booking => describe(db, booking))
  if bookings.size > max_named_turns { names.push("and {bookings.size - max_named_turns} more") }
  names.join("; ")
}

fn describe(db: State, booking: Booking) -> Text {
  (person, station) = (db.name_of(booking.operator_id), db.station_name(booking.slot.station_id))
  "{person} at {station} on {month_and_day(booking.date)}, round {booking.slot.round + 1}"
}
