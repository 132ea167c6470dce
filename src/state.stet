// What the server saves. Rows are held in memory, and each change is synced to a log on disk before
// the reply is sent. rules.stet has the rules that those changes follow.
part attendance_spec
part renewal_spec
part rules

import time { Date }
import server/members
import server/private_rows { Private }
import server/saved_state
import server/store
import ../share/strain { BodyPart, Limits, Ratings }
import ./attendance { Absence, Opening, RuledOut, Span, Weekdays }
import ./day { Day, Slot, Turn }
import ./duty_periods { LightDuty }
import ./qualification { Term }
import ./roles { Role }
import ./schedule { Round, Schedule }

// A form shows the message that follows each `where`.
pub type UserName = Text
  where not it.is_blank() and it.char_count() <= 100, "Enter a name of up to 100 characters."

pub type StationName = Text
  where not it.is_blank() and it.char_count() <= 40, "Enter a name of up to 40 characters."

pub type LapseDays = Int where 1 <= it <= 730, "Enter from 1 to 730 days."

// Someone who has left keeps their row, so that past boards still have their name.
pub data CrewMember { name: UserName, has_left: Bool = false }

// `until` is when they were replaced. A round that started at that very moment still has them.
pub data EarlierRatings { ratings: Ratings, until: Moment }

// A qualification lasts for `lapse_days` after the day on which the station was last worked. A
// station is retired and never removed, so that past boards still have it.
pub data Station {
  name: StationName,
  ratings: Ratings,
  lapse_days: LapseDays,
  is_retired: Bool = false,
  earlier_ratings: List<EarlierRatings> = [],  // oldest first, since a turn can be entered late
}

// The first ratings reach back without end. This claim and that of `rate` settle every answer.
pub fn Station.ratings_at(self, moment: Moment) -> Ratings {
  claim if @earlier_ratings.is_empty() { result == @ratings }

  @earlier_ratings.first_where(it => moment <= it.until)?.ratings else @ratings
}

pub fn Station.rate(edit self, ratings: Ratings, now: Moment) {
  claim identical(self, Station { ..old self, ratings, earlier_ratings: @earlier_ratings })
  claim every moment: Moment {
    @ratings_at(moment) == if moment <= now { (old self).ratings_at(moment) } else { ratings }
  }

  // The clock may have been set back since they were replaced.
  @earlier_ratings = @earlier_ratings.map(it => EarlierRatings { ..it, until: min(it.until, now) })
  if ratings != @ratings {
    @earlier_ratings.push(EarlierRatings { ratings: @ratings, until: now })
  }

  @ratings = ratings
}

// What a turn that's booked now for that round counts for.
pub fn Station.ratings_for(self, day: Day, round: Size, now: Moment) -> Ratings {
  if day.has_started(round, now) { @ratings_at(day.rounds[round].starts) } else { @ratings }
}

pub data DatedLimits { since: Date, limits: Limits }

pub data DatedWeekdays { since: Date, running: Weekdays }

pub fn lowered_by(usual: Limits, light_duty: LightDuty?, date: Date) -> Limits {
  claim result.wrists <= usual.wrists
    and result.shoulders <= usual.shoulders
    and result.back <= usual.back
  claim if duty_periods.limits_on(light_duty, date) is some(own) {
    result.wrists <= own.wrists and result.shoulders <= own.shoulders and result.back <= own.back
  }

  // It lowers them no further than that, and on no other day.
  claim if duty_periods.limits_on(light_duty, date) is some(own) {
    [usual.wrists, own.wrists].has(result.wrists)
      and [usual.shoulders, own.shoulders].has(result.shoulders)
      and [usual.back, own.back].has(result.back)
  } else {
    result == usual
  }

  lighter = duty_periods.limits_on(light_duty, date) else return usual
  Limits {
    wrists: min(usual.wrists, lighter.wrists),
    shoulders: min(usual.shoulders, lighter.shoulders),
    back: min(usual.back, lighter.back),
  }
}

pub data DayIndexes {
  // An operator's id, a station's id, and the day through which a worked turn renews them.
  renewals: store.Index<(Text, Text, Date)>,

  // An operator's id and a station's id, for each turn that hasn't been marked.
  unmarked: store.Index<(Text, Text)>,
}

pub DayIndexes is store.Indexes<Date, Day> {
  fn add_keys(edit self, _date: Date, day: Day) {
    claim every key: (Text, Text, Date) {
      @renewals.has(key)
        == ((old @renewals).has(key) or has_renewal(day.turns, key.0, key.1, key.2))
    }

    for turn in day.turns {
      if not turn.is_worked() { @unmarked.add((turn.operator_id, turn.slot.station_id)) }
      if turn.renews_through() is some(through) {
        @renewals.add((turn.operator_id, turn.slot.station_id, through))
      }
    }
  }
}

pub type State {
  pub crew: store.Table<Text, CrewMember> = store.Table(),   // by account id
  pub stations: store.Table<Text, Station> = store.Table(),  // by id
  pub schedule: Schedule = schedule.usual_schedule(),

  // The term that a supervisor gave, by operator id and station id.
  pub sign_offs: store.Table<(Text, Text), Term> = store.Table(),

  // A sign-off moves here when it's withdrawn, until the person is signed off there again.
  pub withdrawn: store.Table<(Text, Text), Term> = store.Table(),

  // Oldest first, so that a past day keeps the limits that it had. They change too seldom to need a
  // table.
  pub limits: List<DatedLimits> = [],

  // By operator id. It says something of a person's health, so it's private.
  pub light_duties: store.Table<Text, Private<LightDuty>> = store.Table(),

  pub absences: store.Table<Text, List<Absence>> = store.Table(),  // by operator id

  // Oldest first, like the limits.
  pub weekdays: List<DatedWeekdays> = [],

  // Each of these overrides its weekday.
  pub single_dates: store.Table<Date, Opening> = store.Table(),

  // A day is saved when its first turn is booked.
  pub days: store.Table<Date, Day, store.InMemory, DayIndexes> = store.Table(),
}

pub fn State.day(self, date: Date) -> Day {
  @days.get(date) else Day { rounds: @schedule.rounds_on(date) }
}

// This saves copying the day, or working out its times.
pub fn State.round_count(self, date: Date) -> Size {
  @days.read(date, day => day.rounds.size) else @schedule.rounds.size
}

// This claim and that of `set_weekdays` settle every answer between them.
pub fn State.runs_on_weekday(self, date: Date) -> Bool {
  claim if @weekdays.is_empty() { result }

  dated = @weekdays.last_where(it => it.since <= date) else return true
  dated.running.has(attendance.weekday_of(date))
}

pub fn State.set_weekdays(edit self, since: Date, running: Weekdays) {
  claim identical(self, State { ..old self, weekdays: @weekdays })
  claim has_new_weekdays(old self, self, since, running)

  @weekdays.retain(dated => dated.since < since)
  @weekdays.push(DatedWeekdays { since, running })
}

pub fn State.is_open(self, date: Date) -> Bool {
  claim result == match @single_dates.row(date) {
    some(:open) => true
    some(:closed) => false
    none => @runs_on_weekday(date)
  }

  opening = @single_dates.get(date) else return @runs_on_weekday(date)
  opening is :open
}

pub fn State.absences_of(self, operator_id: Str) -> List<Absence> {
  @absences.get(operator_id) else []
}

pub fn State.is_away(self, operator_id: Str, date: Date, round: Size) -> Bool {
  claim result == has_absence(self, operator_id, date, round)

  @absences.read(operator_id, own => own.any(it => it.span.covers(date, round))) == true
}

pub fn State.ruled_out(self, operator_id: Str, date: Date, round: Size) -> RuledOut? {
  if not @is_open(date) { return :line_closed }
  if @is_away(operator_id, date, round) { :away } else { none }
}

pub fn State.rules_out(self, date: Date, turn: Turn) -> Bool {
  claim result == (not @is_open(date) or has_absence(self, turn.operator_id, date, turn.slot.round))

  @ruled_out(turn.operator_id, date, turn.slot.round) is not none
}

// The saved days that may still have a round to come. A night shift in the last time zone ends two
// days later by UTC.
pub fn State.unfinished_dates(self, now: Moment) -> List<Date> {
  @days.all().from(schedule.days_after(time.date(now), -2)).keys()
}

// The working day. A saved day has rounds of its own, so it can be behind a new schedule's day or
// ahead of it. This goes by rounds and not by turns, so removing a turn doesn't change it. Days
// that are `rescheduled` are about to get the schedule's rounds, and already go by those.
pub fn State.today(self, now: Moment, rescheduled: [Date] = []) -> Date {
  scheduled = @schedule.today(now)
  kept = @unfinished_dates(now).filter(date => not rescheduled.has(date))
  if kept.first_where(date => date < scheduled and not @is_over(date, kept, now)) is some(behind) {
    return behind
  }

  // A later day's first round may have started. But no shift is passed before it's over, since new
  // limits wouldn't reach it.
  ahead = kept.last_where(date => @days.read(date, day => day.has_started(0, now)) == true)
  var today = scheduled
  while today < (ahead else today) and @is_over(today, kept, now) {
    today = schedule.days_after(today, 1)
  }

  today
}

fn State.is_over(self, date: Date, kept: [Date], now: Moment) -> Bool {
  own_rounds = if kept.has(date) { @days.read(date, day => copy day.rounds) } else { none }
  (own_rounds else @schedule.rounds_on(date)).all(round => round.ends <= now)
}

// The rules ask this too, so they wouldn't notice a slip in it. Its claim and that of `set_limits`
// settle every answer between them, whatever limits have been set, and in whatever order.
pub fn State.limits_on(self, date: Date) -> Limits {
  claim if @limits.is_empty() { result == Limits { wrists: 20, shoulders: 20, back: 20 } }

  @limits.last_where(dated => dated.since <= date)?.limits
    else Limits { wrists: 20, shoulders: 20, back: 20 }
}

pub fn State.set_limits(edit self, since: Date, limits: Limits) {
  claim identical(self, State { ..old self, limits: @limits })
  claim every date: Date {
    @limits_on(date) == if date < since { (old self).limits_on(date) } else { limits }
  }

  @limits.retain(dated => dated.since < since)
  @limits.push(DatedLimits { since, limits })
}

pub fn State.station_name(self, id: Str) -> Text { @stations.get(id)?.name else "" }

pub fn State.name_of(self, id: Str) -> Text { @crew.get(id)?.name else "" }

pub fn State.is_on_crew(self, id: Str) -> Bool { @crew.get(id)?.has_left == false }

pub fn State.crew_ids(self) -> List<Text> { @crew.all().keys().filter(id => @is_on_crew(id)) }

// A qualification is a supervisor's sign-off, extended by the turns that were worked.
pub fn State.qualification(self, operator_id: Str, station_id: Str) -> Term? {
  claim (result is none) == (@sign_offs.get((operator_id, station_id)) is none)

  // It outlasts its sign-off only because of a turn of theirs at this station, marked as worked.
  claim if result is some(term) and @sign_offs.get((operator_id, station_id)) != term {
    any date: Date {
      @days.row(date) is some(day) and any turn in day.turns {
        turn.operator_id == operator_id
          and turn.slot.station_id == station_id
          and turn.status == :worked(term.through)
      }
    }
  }

  // It begins with its sign-off, and lasts at least as long.
  claim if @sign_offs.get((operator_id, station_id)) is some(signed) {
    result is some(term) and term.since == signed.since and term.through >= signed.through
  }

  // Every worked turn's renewal counts.
  claim if result is some(term) and @keeps_renewals_in_order(operator_id, station_id) {
    every date: Date {
      every renewed: Date {
        if @days.row(date) is some(day)
            and has_renewal(day.turns, operator_id, station_id, renewed) {
          term.through >= renewed
        }
      }
    }
  }

  sign_off = try @sign_offs.get((operator_id, station_id))
  furthest =
    @days.all_by(it => it.renewals).under((operator_id, station_id)).reversed().limit(1).keys()
  worked_on = furthest.first() else return sign_off
  through =
    @days.read(worked_on, day => day.renewed_through(operator_id, station_id, sign_off.through))
  Term { since: sign_off.since, through: through else sign_off.through }
}

pub fn State.latest_sign_off(self, operator_id: Str, station_id: Str) -> Term? {
  ids = (operator_id, station_id)
  if @sign_offs.has(ids) { @sign_offs.get(ids) } else { @withdrawn.get(ids) }
}

// Whether the line is open that day, and the person isn't away for every round.
fn State.is_at_work(self, operator_id: Str, date: Date) -> Bool {
  claim result == is_chance(self, operator_id, date)

  if not @is_open(date) { return false }
  for round in 0..@round_count(date) {
    if not @is_away(operator_id, date, round) { return true }
  }

  false
}

// The latest day of a term on which its holder is at work, or none if there's no such day.
pub fn State.last_chance(self, operator_id: Str, term: Term) -> Date? {
  claim match result {
    some(date) => is_last_chance(self, operator_id, term, date)
    none => every date: Date {
      if term.covers(date) { not is_chance(self, operator_id, date) }
    }
  }

  var date = term.through
  while term.since <= date {
    invariant date <= term.through and every later: Date {
      if date < later <= term.through { not is_chance(self, operator_id, later) }
    }

    if @is_at_work(operator_id, date) { return date }

    // The days between an absence's ends are whole, so months are passed in one step.
    day_before = try date.plus_days(-1)
    date = @absences.read(operator_id, own => {
      own.first_where(it => it.span.first_day < date < it.span.last_day)?.span.first_day
        else day_before
    }) else day_before
  }

  none
}

// The days left to the last chance of a term that's about to lapse, but only if a turn on that date
// would give it a later one. It wouldn't if the time that it adds is all absence or closed days, or
// if the period is so short that it adds none.
pub fn State.days_left_to_renew(
  self,
  operator_id: Str,
  station_id: Str,
  term: Term,
  date: Date,
) -> Int? {
  claim (result is not none)
    == (term.covers(date)
      and is_about_to_lapse(self, operator_id, term, date)
      and gains_a_chance(self, operator_id, station_id, term, date))
  claim if result is some(days_left) {
    any last: Date {
      is_last_chance(self, operator_id, term, last) and days_left == time.days_between(date, last)
    }
  }

  if not term.covers(date) { return none }

  last_chance = try @last_chance(operator_id, term)
  days_left = try qualification.lapses_in(last_chance, date)
  station = try @stations.get(station_id)
  renewed = Term { ..term, through: try date.plus_days(station.lapse_days) }
  if @last_chance(operator_id, renewed) is some(later) and later > last_chance {
    days_left
  } else {
    none
  }
}

// The first day on which a term's holder is booked for a turn that would save it.
pub fn State.booked_renewal(self, operator_id: Str, station_id: Str, term: Term) -> Date? {
  booked = @days.all_with_key(it => it.unmarked, (operator_id, station_id)).keys()
  booked.first_where(date => {
    @days_left_to_renew(operator_id, station_id, term, date) is not none
      and @has_turn_to_mark(operator_id, station_id, date)
  })
}

fn State.has_turn_to_mark(self, operator_id: Str, station_id: Str, date: Date) -> Bool {
  found = @days.read(date, day => day.turns.any(turn => {
    turn.operator_id == operator_id
      and turn.slot.station_id == station_id
      and not turn.is_worked()
      and not @rules_out(date, turn)
  }))

  found == true
}

// What marking this turn as worked would renew its operator through.
pub fn State.renewal_for(self, turn: Turn, date: Date) -> Date? {
  if not @is_qualified(turn.operator_id, turn.slot.station_id, date) { return none }
  station = try @stations.get(turn.slot.station_id)
  date.plus_days(station.lapse_days)
}

pub fn State.is_qualified(self, operator_id: Str, station_id: Str, date: Date) -> Bool {
  claim result == is_covered(self, operator_id, station_id, date)

  term = @qualification(operator_id, station_id) else return false
  if date <= term.through { return term.covers(date) }

  // A no costs someone a turn or a renewal, and is rare, so it doesn't rest on the index's order.
  term.since <= date and @is_renewed_through(operator_id, station_id, date)
}

// Whether a worked turn's renewal lasts through that date, whatever became of the sign-off.
pub fn State.is_renewed_through(self, operator_id: Str, station_id: Str, date: Date) -> Bool {
  claim result == is_renewed(self, operator_id, station_id, date)

  worked = @days.all_by(it => it.renewals).under((operator_id, station_id)).keys()
  prove every worked_on: Date {
    every through: Date {
      if @days.row(worked_on) is some(day)
          and has_renewal(day.turns, operator_id, station_id, through) {
        @is_indexed(worked_on, operator_id, station_id, through) and worked.has(worked_on)
      }
    }
  }

  worked.any(worked_on => @day_renews(worked_on, operator_id, station_id, date))
}

fn State.day_renews(self, worked_on: Date, operator_id: Str, station_id: Str, date: Date) -> Bool {
  claim if result { is_renewed(self, operator_id, station_id, date) }
  claim every through: Date {
    if date <= through
        and @days.row(worked_on) is some(day)
        and has_renewal(day.turns, operator_id, station_id, through) {
      result
    }
  }

  found = @days.read(worked_on, day => day.turns.any(turn => {
    turn.operator_id == operator_id
      and turn.slot.station_id == station_id
      and turn.renews_through() is some(through)
      and date <= through
  }))

  found == true
}

pub State is store.Tables

pub const database = saved_state.Database<State>.new()

// Users sign in with an email address that they've shown is theirs. Their session is in a cookie.
pub const store_options: saved_state.Options = saved_state.Options {
  members: members.Options {
    token_transport: :cookie,
    names: :confirmed_emails,
    // So that an admin who leaves can be removed by another. Any admin can then demote or disable
    // the rest, so say that in your README.
    top_role: Role.admin.rank(),
  },
}
