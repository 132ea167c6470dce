// What the server saves. Rows are held in memory, and each change is synced to a log on disk before
// the reply is sent. Each subject has a file in state/, with its lookups and its rules.
part state/at_work, state/at_work_spec
part state/bookings
part state/calendar
part state/last_chances
part state/limits
part state/permissions
part state/qualifications, state/qualifications_spec
part state/ratings
part state/rules

import time { Date }
import server/members
import server/private_rows { Private }
import server/saved_state
import server/store
import ../share/strain { BodyPart, Limits, Ratings }
import ./attendance { Absence, Opening, RuledOut, Span, Weekdays }
import ./day { Day, Slot, Turn }
import ./duty_periods { LightDuty }
import ./qualification { Term }
import ./roles { Role }
import ./schedule { Round, Schedule }

// A form shows the message that follows each `where`.
pub type UserName = Text
  where not it.is_blank() and it.char_count() <= 100, "Enter a name of up to 100 characters."

pub type StationName = Text
  where not it.is_blank() and it.char_count() <= 40, "Enter a name of up to 40 characters."

pub type LapseDays = Int where 1 <= it <= 730, "Enter from 1 to 730 days."

// Someone who has left keeps their row, so that past boards still have their name.
pub data CrewMember { name: UserName, has_left: Bool = false }

// `until` is when they were replaced. A round that started at that very moment still has them.
pub data EarlierRatings { ratings: Ratings, until: Moment }

// A qualification lasts for `lapse_days` after the day on which the station was last worked. A
// station is retired and never removed, so that past boards still have it.
pub data Station {
  name: StationName,
  ratings: Ratings,
  lapse_days: LapseDays,
  is_retired: Bool = false,
  earlier_ratings: List<EarlierRatings> = [],  // oldest first, since a turn can be entered late
}

pub data DatedLimits { since: Date, limits: Limits }

pub data DatedWeekdays { since: Date, running: Weekdays }

pub data DayIndexes {
  // An operator's id, a station's id, and the day through which a worked turn renews them.
  renewals: store.Index<(Text, Text, Date)>,

  // An operator's id and a station's id, for each turn that hasn't been marked.
  unmarked: store.Index<(Text, Text)>,
}

pub DayIndexes is store.Indexes<Date, Day> {
  fn add_keys(edit self, _date: Date, day: Day) {
    claim every key: (Text, Text, Date) {
      @renewals.has(key)
        == ((old @renewals).has(key) or has_renewal(day.turns, key.0, key.1, key.2))
    }

    for turn in day.turns {
      if not turn.is_worked() { @unmarked.add((turn.operator_id, turn.slot.station_id)) }
      if turn.renews_through() is some(through) {
        @renewals.add((turn.operator_id, turn.slot.station_id, through))
      }
    }
  }
}

pub type State {
  pub crew: store.Table<Text, CrewMember> = store.Table(),   // by account id
  pub stations: store.Table<Text, Station> = store.Table(),  // by id
  pub schedule: Schedule = schedule.usual_schedule(),

  // The term that a supervisor gave, by operator id and station id.
  pub sign_offs: store.Table<(Text, Text), Term> = store.Table(),

  // A sign-off moves here when it's withdrawn, until the person is signed off there again.
  pub withdrawn: store.Table<(Text, Text), Term> = store.Table(),

  // Oldest first, so that a past day keeps the limits that it had. They change too seldom to need a
  // table.
  pub limits: List<DatedLimits> = [],

  // By operator id. It says something of a person's health, so it's private.
  pub light_duties: store.Table<Text, Private<LightDuty>> = store.Table(),

  pub absences: store.Table<Text, List<Absence>> = store.Table(),  // by operator id

  // Oldest first, like the limits.
  pub weekdays: List<DatedWeekdays> = [],

  // Each of these overrides its weekday.
  pub single_dates: store.Table<Date, Opening> = store.Table(),

  // A day is saved when its first turn is booked.
  pub days: store.Table<Date, Day, store.InMemory, DayIndexes> = store.Table(),
}

pub fn State.station_name(self, id: Str) -> Text { @stations.get(id)?.name else "" }

pub fn State.name_of(self, id: Str) -> Text { @crew.get(id)?.name else "" }

pub fn State.is_on_crew(self, id: Str) -> Bool { @crew.get(id)?.has_left == false }

pub fn State.crew_ids(self) -> List<Text> { @crew.all().keys().filter(id => @is_on_crew(id)) }

pub State is store.Tables

pub const database = saved_state.Database<State>.new()

// Users sign in with an email address that they've shown is theirs. Their session is in a cookie.
pub const store_options: saved_state.Options = saved_state.Options {
  members: members.Options {
    token_transport: :cookie,
    names: :confirmed_emails,
    // So that an admin who leaves can be removed by another. Any admin can then demote or disable
    // the rest.
    top_role: Role.admin.rank(),
  },
}
