// What the server saves, and the rules that it follows. Rows are held in memory, and each change is
// synced to a log on disk before the reply is sent.
import server/members
import server/saved_state
import server/store
import ../share/strain { Ratings }
import ./qualification { Term }
import ./roles { Role }
import ./schedule { Schedule }

// A form shows the message that follows each `where`.
pub type UserName = Text
  where not it.is_blank() and it.char_count() <= 100, "Enter a name of up to 100 characters."

pub type StationName = Text
  where not it.is_blank() and it.char_count() <= 40, "Enter a name of up to 40 characters."

pub type LapseDays = Int where 1 <= it <= 730, "Enter from 1 to 730 days."

// Someone who has left keeps their row, so that past boards still have their name.
pub data CrewMember { name: UserName, has_left: Bool = false }

// A qualification lasts for `lapse_days` after the day on which the station was last worked.
pub data Station { name: StationName, ratings: Ratings, lapse_days: LapseDays }

pub type State {
  pub crew: store.Table<Text, CrewMember> = store.Table(),   // by account id
  pub stations: store.Table<Text, Station> = store.Table(),  // by id
  pub schedule: Schedule = schedule.usual_schedule(),

  // The term that a supervisor gave, by operator id and station id.
  pub sign_offs: store.Table<(Text, Text), Term> = store.Table(),
}

pub fn State.name_of(self, id: Str) -> Text { @crew.get(id)?.name else "" }

pub fn State.is_on_crew(self, id: Str) -> Bool { @crew.get(id)?.has_left == false }

pub fn State.crew_ids(self) -> List<Text> { @crew.all().keys().filter(id => @is_on_crew(id)) }

pub fn State.qualification(self, operator_id: Str, station_id: Str) -> Term? {
  @sign_offs.get((operator_id, station_id))
}

pub State is store.Tables

pub const database = saved_state.Database<State>.new()

// Users sign in with an email address that they've shown is theirs. Their session is in a cookie.
pub const store_options: saved_state.Options = saved_state.Options {
  members: members.Options {
    token_transport: :cookie,
    names: :confirmed_emails,
    // So that an admin who leaves can be removed by another. Any admin can then demote or disable
    // the rest, so say that in your README.
    top_role: Role.admin.rank(),
  },
}

pub State is saved_state.Stored {
  keeps_members = true
  keeps_jobs = true
  staff_role = Role.supervisor.rank()  // The lowest rank for an export that takes `Staff`.

  // This runs after every change, whichever mutation, job or sign-up made it. If a rule is broken,
  // nothing is saved. To add a rule, copy one of these, and test it in state.tests.
  fn rules(before: State, after: State, edit tx: saved_state.Tx) {
    // A new table won't compile until it's listed here. Give it a rule, or write `name: _`.
    State { crew, stations, schedule, sign_offs } = after

    only_own_name = crew.all_changes(before.crew, (member_id, _, _) => member_id == tx.user_id)
    tx.guard_rule(
      "only a supervisor can set someone else's name",
      only_own_name or tx.role >= Role.supervisor.rank(),
    )

    is_setup_unchanged = stations.all_changes(before.stations, (_, _, _) => false)
      and sign_offs.all_changes(before.sign_offs, (_, _, _) => false)
      and schedule == before.schedule
    kept_setup = tx.keeps_rule(
      "only a supervisor sets up the line",
      is_setup_unchanged or tx.role >= Role.supervisor.rank(),
    )
    proved require kept_setup
  }
}
