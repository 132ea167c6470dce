// The schedule can change in the middle of a shift, and so can the clocks.
import calls { Seen }
import test_tabs { css }
import time { Date, TimeOfDay }
import server/scenarios { wait }
import ./agenda
import ./board { Board }
import ./helpers/requests { assigning, claiming, marking, refusal, releasing, sparing_wrists }
import ./helpers/sample { Line, set_up_line, set_up_trained_line }
import ./helpers/values { booking, march, slot, utc, wrists_up_to }
import ./line
import ./main { play }
import ./schedule { Hours, days_after, hours, usual_schedule }
import ./turns { Booking }
import ./workloads

const los_angeles = "America/Los_Angeles"

fn nights(ends: Literal) -> List<Hours> { [hours("22:00", "02:00"), hours("02:30", ends)] }

// The line's limit for wrists goes down to 12, and Ann's to 8.
fn tighten(line: Line) {
  _ = line.agree_to(consent => line.limiting_wrists(12, consent: consent))
  _ = line.agree_to(consent => line.restricting(line.ann_id, wrists_up_to(8), consent: consent))
}

test "limits and light duty still hold when a new time zone takes today back" with scenarios {
  play(() => {
    line = set_up_line()
    wait(16h)  // It's March 2 by UTC, and 5 p.m. on March 1 at the factory.
    _ = line.sam.send(line.limiting_wrists(12))
    _ = line.sam.send(sparing_wrists(line.ann_id))
    rounds = [hours("18:00", "20:00"), hours("20:15", "22:00")]
    line.set_rounds(rounds, time_zone: los_angeles)

    expect line.sam.send(Server.line.current()).limits.wrists == 12
    line.ann.send(claiming(1, 1, line.press))
    line.bo.send(claiming(1, 1, line.weld))
    expect refusal(line.ann, claiming(1, 2, line.pack))
      == "Wrists would reach 9, and the daily limit is 8."
    expect refusal(line.bo, claiming(1, 2, line.press))
      == "Wrists would reach 15, and the daily limit is 12."
  })
}

test "a night shift that's under way is still today after a change to days" with scenarios {
  play(() => {
    line = set_up_line()
    line.set_rounds(nights("06:00"))
    line.ann.send(claiming(1, 1, line.press))
    line.ann.send(claiming(1, 2, line.weld))
    wait(16h)  // It's 1 a.m.
    line.set_rounds(usual_schedule().rounds)

    _ = line.agree_to(consent => sparing_wrists(line.ann_id, consent: consent))
    expect line.held(1) == ["Ann: Press 1"]
    expect line.ann.send(Server.agenda.of_person(none)).turns.map(it => it.station) == ["Press"]
    expect line.ann.send(Server.board.of_day(none)).date == march(1)
    wait(5h)
    expect line.ann.send(Server.board.of_day(none)).date == march(2)
  })
}

test "new rounds can't start the next shift before the one that's under way has ended"
    with scenarios {
  play(() => {
    line = set_up_line()
    line.set_rounds(nights("07:30"))
    line.ann.send(claiming(1, 2, line.weld))
    line.ann.send(claiming(2, 1, line.pack))
    wait(18h)  // It's 3 a.m., and the usual day starts at 7.
    expect line.set_rounds(usual_schedule().rounds) fails e
      and e.message
        == "The shifts of Mar 1 and Mar 2 would overlap, since one that has begun keeps its rounds."
    line.set_rounds([hours("07:30", "09:00")])
  })
}

test "a day that has kept its rounds isn't given new ones by some other change" with scenarios {
  play(() => {
    line = set_up_line()
    line.sam.send(assigning(1, 1, line.weld, line.bo_id))
    line.ann.send(claiming(1, 2, line.pack))
    line.set_rounds(nights("06:00"))

    // Bo didn't come, so today has no turn that has started.
    line.sam.send(releasing(1, 1, line.weld, line.bo_id))
    _ = line.sam.send(line.limiting_wrists(21))
    expect line.ann.send(Server.agenda.of_person(none)).turns[0].hours == hours("09:15", "11:15")
  })
}

// ## A day whose work has begun

// The day that the board opens on, and the numbers of the rounds that it shows as "Now".
fn opens_on(line: Line) -> (Date, List<Int>) {
  shown = line.ann.send(Server.board.of_day(none))
  numbers = List.filled_by(shown.rounds.size, index => index + 1)
  (shown.date, numbers.filter(number => shown.rounds[number - 1].phase is :under_way))
}

fn anns_strain_today(line: Line) -> (Int, Int, Int) {
  load = line.ann.send(Server.agenda.of_person(none)).workload
  (load.wrists.total, load.shoulders.total, load.back.total)
}

fn wrist_limit(line: Line, day: Int, operator_id: Str) -> Int? {
  loads = line.sam.send(Server.workloads.of_day(march(day)))
  loads.first_where(it => it.id == operator_id)?.wrists.limit
}

test "a change to nights in the middle of a shift doesn't make yesterday today" with scenarios {
  play(() => {
    line = set_up_trained_line()
    line.set_rounds([hours("06:00", "08:00"), hours("08:15", "10:15"), hours("10:45", "12:45")])
    for (day, round, station) in [(1, 3, line.pack), (2, 1, line.press), (2, 2, line.weld)] {
      line.ann.send(claiming(day, round, station))
    }

    wait(21h + 15m)  // It's 6:15 on March 2.
    line.set_rounds([hours("23:00", "03:00"), hours("03:30", "07:00")])
    expect opens_on(line) == (march(2), [1]) and anns_strain_today(line) == (15, 12, 3)
    _ = line.sam.send(sparing_wrists(line.bo_id))
    expect wrist_limit(line, 2, line.bo_id) == 8 and wrist_limit(line, 1, line.bo_id) == 20
  })
}

test "nor does a new time zone, even if the turn is then marked as not worked" with scenarios {
  play(() => {
    line = set_up_trained_line()
    line.ann.send(claiming(1, 2, line.press))
    wait(20m)
    line.set_rounds(usual_schedule().rounds, time_zone: "Pacific/Honolulu")
    expect opens_on(line) == (march(1), [2]) and anns_strain_today(line) == (8, 3, 1)
    line.sam.send(releasing(1, 2, line.press, line.ann_id))
    expect opens_on(line) == (march(1), [2])
  })
}

test "once a turn has started, an earlier day can't be given a round that isn't over"
    with scenarios {
  play(() => {
    line = set_up_trained_line()
    line.set_rounds([hours("00:30", "04:00")])
    line.ann.send(claiming(2, 1, line.pack))
    wait(16h)  // It's 1:00 on March 2.
    expect line.set_rounds([hours("21:00", "23:00")], time_zone: los_angeles) fails e
      and e.message
        == "That would give Mar 1 a round that isn't over, and work on Mar 2 has already begun."
    line.set_rounds([hours("07:00", "09:00")], time_zone: los_angeles)
    expect opens_on(line) == (march(2), [1]) and anns_strain_today(line) == (1, 2, 6)
    wait(4h)
    expect opens_on(line) == (march(2), []) and anns_strain_today(line) == (1, 2, 6)
  })
}

test "today still goes back from a day with no started turn, and the limits go with it"
    with scenarios {
  play(() => {
    line = set_up_trained_line()
    line.set_rounds([hours("00:30", "04:00")])
    was_booked = each(false, true)
    if was_booked { line.ann.send(claiming(2, 1, line.pack)) }
    wait(16h)
    if was_booked { line.sam.send(releasing(2, 1, line.pack, line.ann_id)) }

    tighten(line)
    line.set_rounds([hours("21:00", "23:00")], time_zone: los_angeles)
    expect opens_on(line) == (march(1), [])
    expect wrist_limit(line, 1, line.ann_id) == 8 and wrist_limit(line, 1, line.bo_id) == 12
  })
}

test "light duty that has been ended still applies if today goes back to a day that had it"
    with scenarios {
  play(() => {
    line = set_up_trained_line()
    line.set_rounds([hours("00:30", "04:00")])
    _ = line.sam.send(line.restricting(line.ann_id, wrists_up_to(8)))
    wait(16h)  // It's 1:00 on March 2.
    _ = line.sam.send(line.restricting(line.ann_id, none))
    line.set_rounds([hours("21:00", "23:00")], time_zone: los_angeles)
    expect opens_on(line) == (march(1), [])
    expect wrist_limit(line, 1, line.ann_id) == 8 and wrist_limit(line, 2, line.ann_id) == 20
  })
}

// ## When the clocks change

// The clocks there go from 2:00 to 3:00 at 7:00 UTC on March 14, in the shift of March 13.
fn wait_for_the_clocks(line: Line, rounds: [Hours], anns_turns: [(Int, Text)]) {
  line.set_rounds(rounds, time_zone: "America/New_York")
  for (round, station) in anns_turns { line.ann.send(claiming(13, round, station)) }
  wait(utc(14, "06:59") - Clock.now())
}

test "a round whose end the clocks skip is over when they jump" with scenarios, test_tabs {
  play(() => {
    line = set_up_trained_line()
    rounds = [hours("22:00", "00:15"), hours("00:30", "02:30"), hours("03:00", "05:00")]
    wait_for_the_clocks(line, rounds, [(2, line.pack), (3, line.press)])
    expect opens_on(line) == (march(13), [2])
    wait(11m)
    expect opens_on(line) == (march(13), [3])

    tab = line.ann.open_tab("/me")
    expect tab.texts(css(".whereabouts b")) == ["Press", "No turn"]
    expect tab.has_text(css("#turns"), "12:30 AM – 2:30 AM")
  })
}

test "a round that the clocks skip has no length, and its turn can then be marked or removed"
    with scenarios {
  play(() => {
    line = set_up_trained_line()
    rounds = [hours("22:00", "01:50"), hours("02:10", "02:40"), hours("02:50", "05:00")]
    wait_for_the_clocks(line, rounds, [(2, line.pack)])
    mark = marking(13, 2, line.pack, line.ann_id)
    expect opens_on(line) == (march(13), [])
    expect refusal(line.sam, mark) == "That round hasn't started yet."
    wait(2m)
    expect opens_on(line) == (march(13), [3])
    remove = releasing(13, 2, line.pack, line.ann_id)
    expect refusal(line.sam, each(mark, remove)) is none
  })
}

// ## Any changeover

table Zone | id: Literal          | hours_ahead: Int {
  far_west | "Etc/GMT+12"         | -12
  utc      | "UTC"                | 0
  far_east | "Pacific/Kiritimati" | 14
}

type Hour = Int where 0 <= it <= 23

// Three rounds of four hours each.
data Shift { zone: Zone, starts: Hour }

// Returns what Sam is told, or none if it's saved.
fn Shift.set_on(self, line: Line) -> Text? {
  rounds = [0, 4, 8].map(offset => Hours {
    starts: o_clock(@starts + offset),
    ends: o_clock(@starts + offset + 4),
  })

  line.set_rounds(rounds, time_zone: @zone.id) catch error { return error.message }
  none
}

fn o_clock(hour: Int) -> TimeOfDay {
  TimeOfDay.parse("{(hour % 24).zero_pad(2)}:00") else panic("that isn't a time")
}

// Days and hours count from the start of March 3, by UTC.
fn Shift.start_on(self, day: Int) -> Int { day * 24 + @starts - @zone.hours_ahead }

// Whether a shift is under way, and a later day's new one would share some of its remaining hours.
fn would_overlap(from: Shift, to: Shift, hour: Int) -> Bool {
  day = (hour - from.start_on(0)).floor_div(24)
  for left in hour..from.start_on(day) + 12 {
    if [1, 2, 3].any(ahead => 0 <= left - to.start_on(day + ahead) < 12) { return true }
  }

  false
}

fn nearby_boards(line: Line) -> List<Board> {
  march(1).through(march(5)).map(date => line.sam.send(Server.board.of_day(date)))
}

// A day keeps its rounds once one of its turns has started.
fn book_first_rounds(line: Line) {
  for day in 1..=5 { line.sam.send(assigning(day, 1, line.pack, line.ann_id)) }
}

test "in any changeover, shifts don't overlap, and one that isn't over has the latest limits" (
  from: Shift,
  to: Shift,
  hour: Hour,
  is_booked: Bool,
  tightens_first: Bool,
) with scenarios {
  set_time_limit(5m)
  play(() => {
    line = set_up_line()
    expect from.set_on(line) is none
    if is_booked { book_first_rounds(line) }
    wait(39h + 1h * hour)  // It's March 3 by UTC.
    if tightens_first { tighten(line) }
    is_refused = to.set_on(line) is not none
    expect is_refused == (is_booked and would_overlap(from, to, hour))
    if not tightens_first { tighten(line) }

    for shown in nearby_boards(line) {
      if shown.rounds.all(round => round.phase is :over) { continue }
      expect shown.today <= shown.date
      loads = line.sam.send(Server.workloads.of_day(shown.date))
      expect loads.map(load => (load.name, load.wrists.limit)) == [("Ann", 8), ("Bo", 12)]
    }
  })
}

// ## Several changeovers

type NearDay = Int where -1 <= it <= 1

// Booking takes a day's first round, and `remove` takes the turn off again. Days count from today.
type Event = change(Shift) | pass(Hour) | book(NearDay) | remove(NearDay)

fn has_started_turn(line: Line, date: Date) -> Bool {
  shown = line.sam.send(Server.board.of_day(date))
  shown.rounds[0].phase is not :upcoming and shown.rows.any(row => row.cells[0] is :held(_))
}

// Whether one of the days before today would take the new shift, and still have some of it to come.
fn would_reopen_a_day(line: Line, today: Date, to: Shift, hour: Int) -> Bool {
  days_after(today, -3).through(days_after(today, -1)).any(date => {
    hour < to.start_on(time.days_between(march(3), date)) + 12 and not has_started_turn(line, date)
  })
}

test "only a change on a day with no started turn takes today back, and the limits keep up" (
  first: Shift,
  first_hour: Hour,
  second: Shift,
  events: [Event; 6],
) with scenarios {
  set_time_limit(5m)
  play(() => {
    line = set_up_line()
    expect first.set_on(line) is none
    wait(39h)  // It's the start of March 3, by UTC.
    var hour = 0
    opening: List<Event> = [:pass(first_hour), :book(0), :change(second)]
    for done, event in opening + events {
      wrists = 20 - done
      _ = line.agree_to(consent => line.limiting_wrists(wrists, consent: consent))
      _ = line.sam.send(line.restricting(line.ann_id, wrists_up_to(wrists - 1)))
      was_today = opens_on(line).0
      has_begun = has_started_turn(line, was_today)
      match event {
        :change(to) => {
          would_go_back = has_begun and would_reopen_a_day(line, was_today, to, hour)
          told = to.set_on(line)
          if told?.contains("would overlap") != true { expect (told is not none) == would_go_back }
        }
        :pass(hours_more) => {
          wait(1h * hours_more)
          hour += hours_more
        }
        :book(ahead) => {
          date = days_after(was_today, ahead)
          _ = refusal(line.sam, Server.turns.assign(date, slot(1, line.pack), line.ann_id))
        }
        :remove(ahead) => {
          turn = Booking {
            ..booking(1, 1, line.pack, line.ann_id),
            date: days_after(was_today, ahead),
          }

          _ = refusal(line.sam, Server.turns.release(Seen.of(turn)))
        }
      }

      today = opens_on(line).0
      expect was_today <= today or (event is :change(_) and not has_begun)
      for date in days_after(today, -2).through(days_after(today, 2)) {
        shown = line.sam.send(Server.board.of_day(date))
        if shown.rounds.all(round => round.phase is :over) { continue }
        loads = line.sam.send(Server.workloads.of_day(date))
        expect today <= date and loads.map(load => load.wrists.limit) == [wrists - 1, wrists]
      }
    }
  })
}
