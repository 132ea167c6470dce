// A supervisor's agreement to reopen booked turns.
import calls { CallError }

// The code of the refusal that asked for it, which stands for one particular list of turns.
pub data Consent { code: Text }

pub const code_prefix = "would_reopen_"

// Returns none if the call was refused for some other reason.
pub fn asked_by(error: CallError) -> Consent? {
  code = try error.code
  if code.starts_with(code_prefix) { Consent { code } } else { none }
}
