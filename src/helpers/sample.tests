// A small line for scenes to start from. It's just after 9:00 on Monday, March 1, so today's first
// round is over, and its other three are still to come. Each daily limit is 20.
import calls { Edit, ExportCall, Seen }
import server/scenarios { TestClient }
import ../../share/consent { Consent, asked_by }
import ../../share/strain { Limit, Limits }
import ../absences
import ../agenda
import ../attendance { Absence, Span, Weekdays }
import ../board
import ../closed_days
import ../light_duty { Restriction }
import ../line
import ../schedule { Hours, Schedule }
import ../skills
import ../stations { Details }
import ../suggestions
import ../turns { Assignment }
import ../workloads
import ./users { invited }
import ./values { march, rated, slot }

pub data Line {
  sam: TestClient,
  ann: TestClient,
  bo: TestClient,
  ann_id: Text,
  bo_id: Text,
  press: Text,
  weld: Text,
  pack: Text,
}

// Sam is the supervisor. Ann and Bo are qualified through these days of March:
//
//            wrists  shoulders  back   Ann  Bo
//     Press     8        3        1     31   4
//     Weld      7        9        2     31  31
//     Pack      1        2        6     31   -
pub fn set_up_line() -> Line { set_up([31, 31, 31], [4, 31]) }

// The same line, with both qualified for everything through March 31, unless it says otherwise.
pub fn set_up_trained_line(ann_at_press: Int = 31, bo_at_press: Int = 31) -> Line {
  set_up([ann_at_press, 31, 31], [bo_at_press, 31, 31])
}

fn set_up(ann_through: [Int], bo_through: [Int]) -> Line {
  ((sam, _), (ann, ann_id), (bo, bo_id)) =
    (invited("Sam", :supervisor), invited("Ann"), invited("Bo"))
  press = sam.send(Server.stations.add(rated("Press", 8, 3, 1)))
  weld = sam.send(Server.stations.add(rated("Weld", 7, 9, 2)))
  pack = sam.send(Server.stations.add(rated("Pack", 1, 2, 6)))
  for (id, last_days) in [(ann_id, ann_through), (bo_id, bo_through)] {
    for index, last_day in last_days {
      since = schedule.days_after(march(last_day), -30)
      _ = sam.send(Server.skills.sign_off(id, [press, weld, pack][index], since))
    }
  }

  Line { sam, ann, bo, ann_id, bo_id, press, weld, pack }
}

// ## Changes that Sam makes

// He agrees to whatever he's asked.
pub fn Line.agree_to<T: Owned>(self, change: fn(Consent?) -> ExportCall<T>) -> T {
  @sam.send(change(none)) catch error { @sam.send(change(asked_by(error) else fail error)) }
}

pub fn Line.withdraw(self, operator_id: Str, station_id: Str) {
  skill = @skill(operator_id, station_id) else panic("there's nothing to withdraw")
  @agree_to(consent => Server.skills.withdraw(consent, Seen.of(skill)))
}

pub fn Line.edit_station(self, id: Str, make_edit: fn(edit Details)) {
  was = @sam.send(Server.stations.list()).first_where(it => it.id == id) else panic("not listed")
  var details = copy was.details
  make_edit(edit details)
  _ = @sam.send(Server.stations.update(id, none, Edit.of(was.details, details)))
}

pub fn Line.set_rounds(self, rounds: [Hours], time_zone: Str = "UTC") {
  change = Edit.of(@sam.send(Server.line.current()).schedule, Schedule { time_zone, rounds })
  _ = @agree_to(consent => Server.line.set_schedule(consent, change))
}

// ## Calls that start from what's saved

pub fn Line.limiting_wrists(self, wrists: Limit, consent: Consent? = none) -> ExportCall<Limits> {
  was = @sam.send(Server.line.current()).limits
  Server.line.set_limits(consent, Edit.of(was, Limits { ..was, wrists }))
}

// Sets someone's light duty, or with none, ends it.
pub fn Line.restricting(
  self,
  operator_id: Str,
  wanted: Restriction?,
  consent: Consent? = none,
) -> ExportCall<Restriction?> {
  was = @sam.send(Server.agenda.of_person(operator_id)).light_duty
  Server.light_duty.set(operator_id, consent, Edit.of(was, wanted))
}

pub fn Line.running_on(self, weekdays: Weekdays, consent: Consent? = none) -> ExportCall<Weekdays> {
  was = @sam.send(Server.closed_days.current()).weekdays
  Server.closed_days.set_weekdays(consent, Edit.of(was, weekdays))
}

// These two act on the absence that begins last.
pub fn Line.changing(self, operator_id: Str, span: Span) -> ExportCall<Text?> {
  Server.absences.change(operator_id, none, Seen.of(@absences_of(operator_id)[0]), span)
}

pub fn Line.removing(self, operator_id: Str) -> ExportCall<()> {
  Server.absences.remove(operator_id, Seen.of(@absences_of(operator_id)[0]))
}

// ## What's shown

pub fn Line.skill(self, operator_id: Str, station_id: Str) -> skills.Skill? {
  matrix = @sam.send(Server.skills.matrix())
  all = matrix.people.flat_map(person => person.skills)
  all.first_where(it => it.operator_id == operator_id and it.station_id == station_id)
}

pub fn Line.absences_of(self, operator_id: Str) -> List<Absence> {
  @ann.send(Server.agenda.of_person(operator_id)).absences
}

// Who is offered for an open turn, with the days left of a qualification that it would save.
pub fn Line.offered(self, day: Int, round_number: Int, station_id: Str) -> List<(Text, Int?)> {
  choices = @sam.send(Server.suggestions.for_turn(march(day), slot(round_number, station_id)))
  choices.available.map(it => (it.workload.name, it.lapses_in))
}

// What's suggested for a day of March, in the board's order.
pub fn Line.plan(self, day: Int) -> List<Assignment> {
  cells = @sam.send(Server.board.of_day(march(day))).rows.flat_map(row => row.cells)
  cells.filter_map(cell => if cell is :assignable(pick) { pick?.assignment } else { none })
}

// The turns that someone has on a day of March, in the board's order.
pub fn Line.held(self, day: Int) -> List<Text> {
  var held = List<Text>()
  for row in @sam.send(Server.board.of_day(march(day))).rows {
    for round, cell in row.cells {
      if cell is :held(holder) { held.push("{holder.name}: {row.name} {round + 1}") }
    }
  }

  held
}

// Someone's points for wrists, shoulders and back.
pub fn Line.strain(self, day: Int, operator_id: Str) -> (Int, Int, Int) {
  load = @sam.send(Server.workloads.of_day(march(day))).first_where(it => it.id == operator_id)
    else panic("not listed")
  (load.wrists.total, load.shoulders.total, load.back.total)
}
