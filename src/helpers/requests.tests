// The calls that the page would make, for days of March. A client's `send` sends one and returns
// the result, or fails as it would on the page. `post_call` returns the whole reply.
import calls { Edit, ExportCall, Seen }
import server/scenarios { TestClient }
import ../../share/consent { Consent }
import ../../share/strain { Limits }
import ../absences
import ../attendance { Opening, Span }
import ../closed_days
import ../cover { Cover }
import ../light_duty { Restriction }
import ../marks
import ../schedule { days_after }
import ../turns
import ./values { booking, march, slot }

// Returns what the caller is told, or none if the call succeeds.
pub fn refusal<T: Owned>(client: TestClient, call: ExportCall<T>) -> Text? {
  _ = client.send(call) catch error { return error.message }
  none
}

pub fn claiming(day: Int, round_number: Int, station_id: Str) -> ExportCall<()> {
  Server.turns.claim_turn(march(day), slot(round_number, station_id))
}

pub fn assigning(day: Int, round_number: Int, station_id: Str, operator_id: Str) -> ExportCall<()> {
  Server.turns.assign(march(day), slot(round_number, station_id), operator_id)
}

pub fn marking(day: Int, round_number: Int, station_id: Str, operator_id: Str) -> ExportCall<()> {
  Server.marks.mark_worked(
    march(day),
    Seen.of([booking(day, round_number, station_id, operator_id)]),
  )
}

pub fn releasing(day: Int, round_number: Int, station_id: Str, operator_id: Str) -> ExportCall<()> {
  Server.turns.release(Seen.of(booking(day, round_number, station_id, operator_id)))
}

pub fn covering(day: Int, round_number: Int, station_id: Str, holder_id: Str) -> ExportCall<Cover> {
  Server.cover.of_turn(march(day), slot(round_number, station_id), holder_id)
}

pub fn away(operator_id: Str, span: Span, consent: Consent? = none) -> ExportCall<Text?> {
  Server.absences.record(operator_id, consent, span)
}

// Days count from March 1.
pub fn setting(day: Int, opening: Opening, consent: Consent? = none) -> ExportCall<()> {
  Server.closed_days.set_date(consent, days_after(march(1), day - 1), opening)
}

// Through March 3, with a limit for the shoulders that's above the line's.
pub fn sparing_wrists(operator_id: Str, consent: Consent? = none) -> ExportCall<Restriction?> {
  restriction = Restriction {
    limits: Limits { wrists: 8, shoulders: 99, back: 20 },
    through: march(3),
  }

  Server.light_duty.set(operator_id, consent, Edit.of(none, some(restriction)))
}
