// The words that go with a turn, wherever it's shown.
import locale
import ../../src/attendance { RuledOut }
import ../../src/schedule { Hours }

pub fn hours_text(hours: Hours) -> Text {
  "{locale.time(hours.starts)} – {locale.time(hours.ends)}"
}

// The flag on a turn that had started when it was ruled out.
pub table flag_text(reason: RuledOut) -> Str {
  :line_closed => "Ruled out: line closed"
  :away        => "Ruled out: away"
}
