// Runs generated steps on the real server, and on a plain model that's written from NOTES.md and
// calls none of the server's code. It covers what the proofs take as given, such as the clock and
// the index, and what they can't see: the arguments that a route passes on, and its replies.
import calls { Edit, ExportCall, Seen }
import time { Date }
import server/scenarios { kill, start, wait }
import ../share/consent { Consent }
import ../share/strain { Limits, Ratings }
import ./absences
import ./agenda
import ./attendance { Opening, Weekday }
import ./board
import ./closed_days
import ./cover
import ./helpers/requests { refusal, setting }
import ./helpers/sample { Line, set_up_line }
import ./helpers/values { march, slot }
import ./light_duty { Restriction }
import ./line
import ./main { play }
import ./marks
import ./skills
import ./stations { Details }
import ./suggestions
import ./turns { Booking }
import ./workloads

type Person = ann | bo
type Place = press | weld | pack
type RoundNumber = Int where 1 <= it <= 4
type FewDays = Int where 1 <= it <= 3
type DaysAgo = Int where 0 <= it <= 2
type NearDay = Int where -1 <= it <= 2
type TightLimit = Int where 6 <= it <= 20
type Length = Int where 0 <= it <= 6
data TightLimits { wrists: TightLimit, shoulders: TightLimit, back: TightLimit }

// `pick` chooses among the turns on the board, so that most steps find one.
type Step =
  | book(person: Person, days_ahead: NearDay, round: RoundNumber, place: Place, by_sam: Bool)
  | release(pick: u8, by_sam: Bool)
  | mark(pick: u8)
  | unmark(pick: u8)
  | rate(place: Place, ratings: Ratings, period: FewDays)
  | set_limits(TightLimits)
  | spare(person: Person, limits: TightLimits, days: FewDays)
  | end_duty(Person)
  | withdraw(Person, Place)
  | sign_off(person: Person, place: Place, days_ago: DaysAgo)
  | attend(Attendance)
  | wait_three_hours
  | wait_a_day
  | restart

// `go_away` changes the absence that `pick` finds, if it's given.
type Attendance =
  | go_away(person: Person, pick: u8?, leave: Leave)
  | come_back(person: Person, pick: u8)
  | set_weekdays([Bool; 7])
  | set_date(days_ahead: NearDay, opening: Opening)
  | undo_date(pick: u8)

data Leave { days_ahead: NearDay, from: RoundNumber?, days_more: Length, through: RoundNumber? }

// Each step has whether the supervisor agrees to reopen turns.
type Steps = List<(Step, Bool)> where it.size <= 20

// Days count from March 1, which is day 1. Points are for wrists, shoulders and back.
type Points = [Int; 3]

data Held {
  person: Person,
  day: Int,
  round: RoundNumber,
  place: Place,
  points: Points,
  is_worked: Bool = false,
  renews_through: Int = 0,
}

data Span { since: Int, through: Int }

// The first and last rounds that someone misses, as `round_index` counts them.
data Away { person: Person, id: Text, first: Int, last: Int }

// It begins as helpers/sample.tests does.
data Model {
  hour: Int = 9,
  ratings_by_round: List<[Points; 3]> = List.filled(32 * 4, [[8, 3, 1], [7, 9, 2], [1, 2, 6]]),
  periods: [Int; 3] = [30, 30, 30],
  limits_by_day: List<Points> = List.filled(32, [20, 20, 20]),
  duties_by_day: Map<(Person, Int), Points> = Map(),
  sign_offs: Map<(Person, Place), Span> = first_sign_offs(),
  withdrawn: Set<(Person, Place)> = Set(),
  held: List<Held> = [],
  lost: List<Held> = [],
  away: List<Away> = [],
  runs_by_day: List<Bool> = List.filled(64, true),
  single_dates: Map<Int, Opening> = Map(),
}

fn first_sign_offs() -> Map<(Person, Place), Span> {
  var spans = Map.of(Place.all, place => ((Person.ann, place), Span { since: 1, through: 31 }))
  spans[(:bo, :press)] = Span { since: -26, through: 4 }
  spans[(:bo, :weld)] = Span { since: 1, through: 31 }
  spans
}

fn Model.today(self) -> Int { 1 + @hour / 24 }

// Rounds are counted through all the days, from the first of day 0.
fn Held.round_index(self) -> Int { @day * 4 + @round - 1 }

fn Model.round_has_started(self, index: Int) -> Bool {
  (index / 4 - 1) * 1440 + [420, 555, 705, 840][index % 4] <= @hour * 60  // in minutes
}

fn Model.has_started(self, turn: Held) -> Bool { @round_has_started(turn.round_index()) }

fn Model.last_day(self, person: Person, place: Place) -> Int? {
  if @withdrawn.has((person, place)) { none } else { @last_day_if_kept(person, place) }
}

fn Model.last_day_if_kept(self, person: Person, place: Place) -> Int? {
  signed = try @sign_offs.get((person, place))
  own = @held.filter(turn => turn.person == person and turn.place == place)
  max(signed.through, own.map(turn => turn.renews_through).max() else 0)
}

fn Model.is_qualified(self, turn: Held) -> Bool {
  signed = @sign_offs.get((turn.person, turn.place)) else return false
  @last_day(turn.person, turn.place) is some(last) and signed.since <= turn.day <= last
}

fn Model.is_open(self, day: Int) -> Bool {
  chosen = @single_dates.get(day) else return day < 0 or @runs_by_day[day]
  chosen is :open
}

fn Model.is_away(self, person: Person, index: Int) -> Bool {
  @away.any(it => it.person == person and it.first <= index <= it.last)
}

fn Model.is_ruled_out(self, turn: Held) -> Bool {
  not @is_open(turn.day) or @is_away(turn.person, turn.round_index())
}

// Every day before March is one, so there's always an answer.
fn Model.last_chance(self, person: Person, last_day: Int) -> Int {
  var day = last_day
  while not @is_open(day) or [0, 1, 2, 3].all(round => @is_away(person, day * 4 + round)) {
    day -= 1
  }

  day
}

// The days left to the last chance, if that's near and the turn would give a later one.
fn Model.saves(self, turn: Held) -> Int? {
  if turn.is_worked or @is_ruled_out(turn) or not @is_qualified(turn) { return none }
  chance = @last_chance(turn.person, try @last_day(turn.person, turn.place))
  renewed = @last_chance(turn.person, turn.day + @periods[Int(turn.place)])
  if chance - turn.day <= 7 and renewed > chance { chance - turn.day } else { none }
}

fn Model.favors(self, turn: Held) -> Int? {
  own = @held.filter(
    it => it.person == turn.person and it.place == turn.place and not @is_ruled_out(it)
  )
  if own.any(it => it.day == turn.day or @saves(it) is not none) { none } else { @saves(turn) }
}

fn Model.limit(self, person: Person, day: Int, body_part: Int) -> Int {
  usual = @limits_by_day[day][body_part]
  points = @duties_by_day.get((person, day)) else return usual
  min(usual, points[body_part])
}

fn Model.end_duty(edit self, person: Person) {
  today = @today()
  @duties_by_day.retain((whose, _) => whose.0 != person or whose.1 < today)
}

fn Model.strain(self, person: Person, day: Int, body_part: Int) -> Int {
  @held
    .filter(turn => turn.person == person and turn.day == day)
    .sum(turn => turn.points[body_part])
}

// Returns false if the turn doesn't fit.
fn Model.book(edit self, turn: Held) -> Bool {
  if not @is_qualified(turn) or @is_ruled_out(turn) { return false }
  for other in @held.filter(it => it.day == turn.day) {
    (is_own, is_here) = (other.person == turn.person, other.place == turn.place)
    if other.round == turn.round and (is_own or is_here) { return false }
    if (other.round - turn.round).abs() == 1 and is_own and is_here { return false }
  }

  points = @ratings_by_round[turn.round_index()][Int(turn.place)]
  for body_part in 0..3 {
    total = @strain(turn.person, turn.day, body_part) + points[body_part]
    if total > @limit(turn.person, turn.day, body_part) { return false }
  }

  @held.push(Held { ..turn, points })
  @lost.retain(it => it != Held { ..turn, points: it.points })
  true
}

// Returns false if it would reopen a turn without consent, or if a worked one is ruled out.
fn Model.settle(edit self, agrees: Bool) -> Bool {
  if @held.any(turn => turn.is_worked and @is_ruled_out(turn)) { return false }

  upcoming = @held.filter(turn => not @has_started(turn)).sorted_by(turn => turn.round)
  @held = @held.filter(turn => @has_started(turn))
  for turn in upcoming {
    if @book(turn) { continue }
    if not agrees { return false }
    @lost.push(turn)
  }

  true
}

fn date(day: Int) -> Date { march(1).plus_days(day - 1) else panic("that isn't a date") }

fn id_of(line: Line, person: Person) -> Text { [line.ann_id, line.bo_id][Int(person)] }

fn station_id(line: Line, place: Place) -> Text { [line.press, line.weld, line.pack][Int(place)] }

fn as_booking(line: Line, turn: Held) -> Booking {
  Booking {
    date: date(turn.day),
    slot: slot(turn.round, station_id(line, turn.place)),
    operator_id: id_of(line, turn.person),
    is_worked: turn.is_worked,
  }
}

// With no person, it's Sam who calls.
fn accepts<T: Owned>(line: Line, call: ExportCall<T>, person: Person? = none) -> Bool {
  match person {
    none => refusal(line.sam, call) is none
    some(:ann) => refusal(line.ann, call) is none
    some(:bo) => refusal(line.bo, call) is none
  }
}

fn accepts_change<T: Owned>(
  line: Line,
  agrees: Bool,
  change: fn(Consent?) -> ExportCall<T>,
) -> Bool {
  if not agrees { return accepts(line, change(none)) }
  _ = line.agree_to(change) catch _ { return false }
  true
}

fn picked<T: Copy + Owned>(all: [T], pick: u8) -> T? { all.get(pick % max(all.size, 1)) }

// Whether the server accepted a step, and whether the model did.
type Outcome = (Bool, Bool)

// Takes the step on both sides. Returns none if it has nothing to accept.
fn take_step(line: Line, edit model: Model, step: Step, agrees: Bool) -> Outcome? {
  match step {
    :book(person, days_ahead, round, place, by_sam) => {
      turn = Held { person, day: model.today() + days_ahead, round, place, points: [0, 0, 0] }
      book(line, edit model, turn, by_sam)
    }
    :release(pick, by_sam) => release(line, edit model, pick, by_sam)
    :mark(pick) => mark(line, edit model, pick)
    :unmark(pick) => unmark(line, edit model, pick, agrees)
    :rate(place, ratings, period) => rate(line, edit model, place, ratings, period, agrees)
    :set_limits(limits) => set_limits(line, edit model, limits, agrees)
    :spare(person, limits, days) => spare(line, edit model, person, limits, days, agrees)
    :end_duty(person) => end_duty(line, edit model, person)
    :withdraw(person, place) => withdraw(line, edit model, person, place, agrees)
    :sign_off(person, place, days_ago) => sign_off(line, edit model, person, place, days_ago)
    :attend(change) => {
      (is_saved, is_valid) = try change_attendance(line, edit model, change, agrees)
      (is_saved, is_valid and model.settle(agrees))
    }
    :wait_three_hours | :wait_a_day => {
      hours = if step is :wait_a_day { 24 } else { 3 }
      model.hour += hours
      wait(1h * hours)
      none
    }
    :restart => {
      kill()
      start([])
      none
    }
  }
}

// Sends a change that the model has already made, and settles the model's board.
fn send_and_settle<T: Owned>(
  line: Line,
  edit model: Model,
  agrees: Bool,
  change: fn(Consent?) -> ExportCall<T>,
) -> Outcome {
  (accepts_change(line, agrees, change), model.settle(agrees))
}

fn book(line: Line, edit model: Model, turn: Held, by_sam: Bool) -> Outcome {
  expect_same_offer(line, model, turn)
  wanted = as_booking(line, turn)
  is_saved = if by_sam {
    accepts(line, Server.turns.assign(wanted.date, wanted.slot, wanted.operator_id))
  } else {
    accepts(line, Server.turns.claim_turn(wanted.date, wanted.slot), turn.person)
  }

  (is_saved, (by_sam or not model.has_started(turn)) and model.book(turn))
}

fn release(line: Line, edit model: Model, pick: u8, by_sam: Bool) -> Outcome? {
  turn = try picked(model.held, pick)
  model.held.retain(it => it != turn)
  if by_sam { model.lost.push(turn) }
  call = Server.turns.release(Seen.of(as_booking(line, turn)))
  is_saved = accepts(line, call, if by_sam { none } else { turn.person })
  (is_saved, not turn.is_worked and (by_sam or not model.has_started(turn)))
}

fn mark(line: Line, edit model: Model, pick: u8) -> Outcome? {
  turn = try picked(model.held.filter(it => not it.is_worked and it.day <= model.today()), pick)
  through = if model.is_qualified(turn) { turn.day + model.periods[Int(turn.place)] } else { 0 }
  model.held.retain(it => it != turn)
  model.held.push(Held { ..turn, is_worked: true, renews_through: through })
  call = Server.marks.mark_worked(date(turn.day), Seen.of([as_booking(line, turn)]))
  (accepts(line, call), model.has_started(turn) and not model.is_ruled_out(turn))
}

fn unmark(line: Line, edit model: Model, pick: u8, agrees: Bool) -> Outcome? {
  turn = try picked(model.held.filter(it => it.is_worked), pick)
  model.held.retain(it => it != turn)
  model.held.push(Held { ..turn, is_worked: false, renews_through: 0 })
  seen = Seen.of(as_booking(line, turn))
  send_and_settle(line, edit model, agrees, consent => Server.marks.unmark(consent, seen))
}

fn rate(
  line: Line,
  edit model: Model,
  place: Place,
  ratings: Ratings,
  period: FewDays,
  agrees: Bool,
) -> Outcome {
  for index in 0..32 * 4 {
    if model.round_has_started(index) { continue }
    model.ratings_by_round[index][Int(place)] = [ratings.wrists, ratings.shoulders, ratings.back]
  }

  model.periods[Int(place)] = period
  was = line.sam.send(Server.stations.list())[Int(place)]
  change = Edit.of(was.details, Details { name: was.details.name, ratings, lapse_days: period })
  send_and_settle(
    line,
    edit model,
    agrees,
    consent => Server.stations.update(was.id, consent, change),
  )
}

fn set_limits(line: Line, edit model: Model, limits: TightLimits, agrees: Bool) -> Outcome {
  TightLimits { wrists, shoulders, back } = limits
  for day in model.today()..32 { model.limits_by_day[day] = [wrists, shoulders, back] }
  change = Edit.of(line.sam.send(Server.line.current()).limits, Limits { wrists, shoulders, back })
  send_and_settle(line, edit model, agrees, consent => Server.line.set_limits(consent, change))
}

fn spare(
  line: Line,
  edit model: Model,
  person: Person,
  limits: TightLimits,
  days: FewDays,
  agrees: Bool,
) -> Outcome {
  TightLimits { wrists, shoulders, back } = limits
  (id, through) = (id_of(line, person), model.today() + days - 1)
  model.end_duty(person)
  for day in model.today()..=through {
    model.duties_by_day[(person, day)] = [wrists, shoulders, back]
  }

  wanted = Restriction { limits: Limits { wrists, shoulders, back }, through: date(through) }
  send_and_settle(
    line,
    edit model,
    agrees,
    consent => line.restricting(id, wanted, consent: consent),
  )
}

fn end_duty(line: Line, edit model: Model, person: Person) -> Outcome {
  model.end_duty(person)
  (accepts(line, line.restricting(id_of(line, person), none)), true)
}

fn withdraw(line: Line, edit model: Model, person: Person, place: Place, agrees: Bool) -> Outcome? {
  seen = Seen.of(try line.skill(id_of(line, person), station_id(line, place)))
  _ = model.withdrawn.add((person, place))
  send_and_settle(line, edit model, agrees, consent => Server.skills.withdraw(consent, seen))
}

fn sign_off(
  line: Line,
  edit model: Model,
  person: Person,
  place: Place,
  days_ago: DaysAgo,
) -> Outcome {
  today = model.today()
  is_needed = (model.last_day(person, place) else 0) < today
  since = today - days_ago
  whole = since + model.periods[Int(place)]
  has_lapsed = (model.last_day_if_kept(person, place) else 0) < today
  through = if has_lapsed { whole } else { min(whole, model.sign_offs[(person, place)].through) }

  model.sign_offs[(person, place)] = Span { since, through }
  _ = model.withdrawn.swap_remove((person, place))
  call = Server.skills.sign_off(id_of(line, person), station_id(line, place), date(since))
  (accepts(line, call), is_needed and today <= whole)
}

// Returns whether the server accepted it, and whether it's valid apart from the turns that it hits.
fn change_attendance(
  line: Line,
  edit model: Model,
  change: Attendance,
  agrees: Bool,
) -> (Bool, Bool)? {
  today = model.today()
  match change {
    :go_away(person, pick, Leave { days_ahead, from, days_more, through }) => {
      (id, first_day, last_day) =
        (id_of(line, person), today + days_ahead, today + days_ahead + days_more)
      span = attendance.Span {
        first_day: date(first_day),
        first_round: from.map(it => attendance.RoundNumber(it)),
        last_day: date(last_day),
        last_round: through.map(it => attendance.RoundNumber(it)),
      }

      was = if pick is some(index) { picked(line.absences_of(id), index) } else { none }
      is_saved = accepts_change(line, agrees, consent => match was {
        some(old_one) => Server.absences.change(id, consent, Seen.of(old_one), span)
        none => Server.absences.record(id, consent, span)
      })

      model.away.retain(it => it.id != was?.id)
      saved = line.absences_of(id).first_where(it => not model.away.any(known => known.id == it.id))
      (first, last) = (first_day * 4 + (from else 1) - 1, last_day * 4 + (through else 4) - 1)
      model.away.push(Away { person, id: saved?.id else "", first, last })
      (is_saved, first <= last)
    }
    :come_back(person, pick) => {
      was = try picked(line.absences_of(id_of(line, person)), pick)
      model.away.retain(it => it.id != was.id)
      (accepts(line, Server.absences.remove(id_of(line, person), Seen.of(was))), true)
    }
    :set_weekdays(runs) => {
      chosen = try attendance.Weekdays.of(Weekday.all.filter(weekday => runs[Int(weekday)]))
      for day in today + 1..64 { model.runs_by_day[day] = runs[(day - 1) % 7] }
      (accepts_change(line, agrees, consent => line.running_on(chosen, consent: consent)), true)
    }
    :set_date(days_ahead, chosen) => {
      model.single_dates[today + days_ahead] = chosen
      (
        accepts_change(
          line,
          agrees,
          consent => setting(today + days_ahead, chosen, consent: consent),
        ),
        true,
      )
    }
    :undo_date(pick) => {
      day = try picked(model.single_dates.keys(), pick)
      chosen = try model.single_dates.swap_remove(day)
      seen = Seen.of(closed_days.SingleDate { date: date(day), opening: chosen })
      (accepts_change(line, agrees, consent => Server.closed_days.undo_date(consent, seen)), true)
    }
  }
}

// Someone is offered for a turn exactly when it fits, beside the strain that they'd then have.
fn expect_same_offer(line: Line, model: Model, turn: Held) {
  wanted = as_booking(line, turn)
  choices = line.sam.send(Server.suggestions.for_turn(wanted.date, wanted.slot))
  expect_offer_in(line, model, turn, choices)
}

fn expect_offer_in(line: Line, model: Model, turn: Held, choices: suggestions.Choices) {
  offer = choices.available.first_where(it => it.workload.id == id_of(line, turn.person))
  var booked = copy model
  expect (offer is not none) == booked.book(turn)

  load = offer?.workload else return
  expect offer?.lapses_in == model.favors(turn)
  for body_part, gauge in [load.wrists, load.shoulders, load.back] {
    expect gauge.total == booked.strain(turn.person, turn.day, body_part)
    expect gauge.limit == model.limit(turn.person, turn.day, body_part)
  }
}

// Only its holder and Sam get an upcoming turn's list. It's as if the turn had been given back, and
// the holder's knows of no light duty.
fn expect_same_cover(line: Line, model: Model, turn: Held) {
  held = as_booking(line, turn)
  call = Server.cover.of_turn(held.date, held.slot, held.operator_id)
  coworker = if turn.person is :ann { Person.bo } else { Person.ann }
  expect not accepts(line, call, coworker)
  if model.has_started(turn) {
    expect not accepts(line, call) and not accepts(line, call, turn.person)
    return
  }

  var given_back = Model { ..model, held: model.held.filter(it => it != turn) }
  wanted = Held { ..turn, person: coworker }
  expect_only_coworker(line, given_back, wanted, line.sam.send(call).choices)
  given_back.duties_by_day = Map()
  holder = [line.ann, line.bo][Int(turn.person)]
  expect_only_coworker(line, given_back, wanted, holder.send(call).choices)
}

fn expect_only_coworker(line: Line, model: Model, turn: Held, choices: suggestions.Choices) {
  listed = choices.available.map(it => it.workload.id) + choices.unavailable.map(it => it.id)
  is_signed_off = model.last_day(turn.person, turn.place) is not none
  expect listed == if is_signed_off { [id_of(line, turn.person)] } else { [] }
  expect_offer_in(line, model, turn, choices)
}

fn expect_same_day(line: Line, model: Model, day: Int) {
  page = line.ann.send(Server.board.of_day(date(day)))
  cells = page.rows.flat_map(row => row.cells)
  shown = cells.filter_map(cell => if cell is :held(holder) { holder } else { none })
  held = model.held.filter(turn => turn.day == day).sorted_by(turn => (Int(turn.place), turn.round))
  expect shown.map(it => it.booking) == held.map(turn => as_booking(line, turn))
  expect shown.map(it => it.ruled_out is not none) == held.map(turn => model.is_ruled_out(turn))
  expect shown.map(it => it.lapses_in) == held.map(turn => model.saves(turn))
  expect page.is_closed != model.is_open(day)
  for turn in held { expect_same_cover(line, model, turn) }
  for person in Person.all {
    missed = page.away.first_where(it => it.id == id_of(line, person))?.rounds else []
    expect missed.map(it => Int(it))
      == [1, 2, 3, 4].filter(round => model.is_away(person, day * 4 + round - 1))
  }

  for load in line.sam.send(Server.workloads.of_day(date(day))) {
    person = if load.id == line.ann_id { Person.ann } else { Person.bo }
    for body_part, gauge in [load.wrists, load.shoulders, load.back] {
      expect gauge.total == model.strain(person, day, body_part)
      expect gauge.limit == model.limit(person, day, body_part)
    }
  }
}

fn expect_same_person(line: Line, model: Model, person: Person) {
  own = [line.ann, line.bo][Int(person)].send(Server.agenda.of_person(none))
  for place in Place.all {
    shown = own.skills.first_where(it => it.skill.station_id == station_id(line, place))
    expect shown?.skill.through == model.last_day(person, place).map(day => date(day))

    chance = model.last_chance(person, model.last_day(person, place) else continue)
    is_usable = chance >= model.sign_offs[(person, place)].since
    expect shown?.skill.last_chance == if is_usable { date(chance) } else { none }
  }

  lost = model.lost.filter(turn => turn.person == person and turn.day >= model.today())
  expect own.lost_turns.map(it => "{it.date} {it.round + 1} {it.station.lower_ascii()}").sorted()
    == lost.map(it => "{date(it.day)} {it.round} {it.place.name}").sorted()
}

// Random steps seldom fill a board, so each run begins with a busy one. It's March 3, and Bo's turn
// at the press on March 5 rests on the one that he has just worked. He was on light duty until
// today.
const opening: List<Step> = [
  :spare(:bo, TightLimits { wrists: 8, shoulders: 9, back: 10 }, 2),
  :wait_a_day,
  :wait_a_day,
  :book(:bo, 0, 1, :press, true),
  :mark(0),
  :book(:bo, 0, 3, :weld, false),
  :book(:bo, 2, 2, :press, false),
  :book(:ann, 0, 1, :weld, true),
  :book(:ann, 0, 4, :pack, false),
  :book(:ann, 0, 2, :press, false),
  :book(:ann, 1, 3, :weld, false),
  :book(:ann, 1, 1, :weld, false),
  :book(:ann, 1, 2, :pack, false),
]

// A step that's refused changes nothing.
fn agree_on(line: Line, edit model: Model, step: Step, agrees: Bool) {
  var changed = copy model
  if take_step(line, edit changed, step, agrees) is some((is_saved, is_allowed)) {
    expect is_saved == is_allowed
    if not is_allowed { return }
  }

  model = changed
}

test "the server agrees with a plain model of the line" (steps: Steps) with scenarios {
  set_time_limit(5m)
  play(() => {
    line = set_up_line()
    var model = Model {}
    for step in opening { agree_on(line, edit model, step, false) }
    expect model.held.size == 9

    for (step, agrees) in steps {
      agree_on(line, edit model, step, agrees)
      for day in model.today() - 1..=model.today() + 2 { expect_same_day(line, model, day) }
      for person in Person.all { expect_same_person(line, model, person) }
    }
  })
}

// The steps above seldom come back to one qualification, so these are all about Bo's at the press.
type SkillStep = withdraw | record_again(DaysAgo) | set_period(FewDays) | work | unmark(u8) | wait
type SkillSteps = List<SkillStep> where it.size <= 12

table spelled_out(step: SkillStep) -> List<Step> {
  :withdraw               => [:withdraw(:bo, :press)]
  :record_again(days_ago) => [:withdraw(:bo, :press), :sign_off(:bo, :press, days_ago)]
  :set_period(days)       => [:rate(:press, Ratings { wrists: 8, shoulders: 3, back: 1 }, days)]
  :work                   => [:book(:bo, 0, 1, :press, true), :mark(0)]
  :unmark(pick)           => [:unmark(pick)]
  :wait                   => [:wait_a_day]
}

test "until a qualification has lapsed, only a mark makes it last longer" (steps: SkillSteps)
    with scenarios {
  set_time_limit(5m)
  play(() => {
    line = set_up_line()
    var model = Model {}, last_shown = march(4)
    for step in (steps + [:record_again(0)]).flat_map(it => spelled_out(it)) {
      would_last = model.last_day_if_kept(:bo, :press) else never
      agree_on(line, edit model, step, true)
      if line.skill(line.bo_id, line.press) is some(shown) {
        expect shown.through <= last_shown or step is :mark(_) or would_last < model.today()
        last_shown = shown.through
      }

      expect_same_person(line, model, :bo)
    }
  })
}

// Each change of who is at work is followed by some other step, and then the whole plan is booked.
test "nobody is booked, suggested or marked when they aren't at work, and no last day moves" (
  steps: [(Attendance, Step); 5],
) with scenarios {
  set_time_limit(5m)
  play(() => {
    line = set_up_line()
    var model = Model {}
    for step in opening { agree_on(line, edit model, step, false) }
    for (change, other) in steps {
      were = last_days(line)
      agree_on(line, edit model, :attend(change), true)
      expect last_days(line) == were

      agree_on(line, edit model, other, true)
      for day in model.today() - 1..=model.today() + 2 { expect_same_day(line, model, day) }
      for person in Person.all { expect_same_person(line, model, person) }
      for place in Place.all {
        for day in model.today()..=model.today() + 1 {
          for person in Person.all {
            expect_same_offer(line, model, Held { person, day, round: 4, place, points: [0, 0, 0] })
          }
        }
      }
    }

    for day in model.today()..=model.today() + 2 {
      planned = line.plan(day)
      for it in planned {
        person = if it.operator_id == line.ann_id { Person.ann } else { Person.bo }
        expect model.is_open(day) and not model.is_away(person, day * 4 + it.slot.round)
      }

      line.sam.send(Server.turns.assign_all(date(day), planned))
    }
  })
}

fn last_days(line: Line) -> List<Date> {
  line.sam.send(Server.skills.matrix()).people.flat_map(row => row.skills.map(it => it.through))
}

// A station is rated anew, three hours pass, and a turn there is entered for yesterday or today.
data Entry {
  place: Place,
  ratings: Ratings,
  person: Person,
  is_yesterday: Bool,
  round: RoundNumber,
}

test "a turn counts for the ratings at its round's start, whenever it's entered" (
  entries: [Entry; 8],
) with scenarios {
  set_time_limit(5m)
  play(() => {
    line = set_up_line()
    var model = Model {}
    agree_on(line, edit model, :wait_a_day, true)
    for Entry { place, ratings, person, is_yesterday, round } in entries {
      booking = Step.book(person, if is_yesterday { -1 } else { 0 }, round, place, true)
      for step in [Step.rate(place, ratings, 3), :wait_three_hours, booking] {
        agree_on(line, edit model, step, true)
      }

      for day in 1..=model.today() { expect_same_day(line, model, day) }
    }
  })
}
