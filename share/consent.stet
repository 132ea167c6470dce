// A supervisor's agreement to a change that the server has asked about.
import calls { CallError }
import xxh

// The code of the refusal that asked for it, which stands for one particular change.
pub data Consent { code: Text }

pub type Question = reopen | rename | withdraw

// This guards against a subject that has changed, and not against a forger, since only a supervisor
// can send it.
pub fn Question.about(self, subject: Str) -> Consent {
  Consent { code: "would_{@name}_{xxh.xxh64(subject)}" }
}

pub fn Consent.question(self) -> Question? {
  Question.all.first_where(it => @code.starts_with("would_{it.name}_"))
}

// Agreeing to one question that's about both.
pub fn Consent.and_also(self, other: Consent) -> Consent { Consent { code: @code + other.code } }

// Whether this agrees to `first`, by itself or along with something else.
pub fn Consent.includes(self, first: Consent) -> Bool { @code.starts_with(first.code) }

// What a supervisor is told about a change, and the consent that lets it be saved.
pub data Warning { message: Text, consent: Consent }

// A mutation fails with this to ask.
pub fn Warning.refusal(self) -> CallError { calls.invalid(@message).with_code(@consent.code) }

// Returns none if the call was refused for some other reason.
pub fn asked_by(error: CallError) -> Consent? {
  wanted = Consent { code: try error.code }
  if wanted.question() is none { none } else { wanted }
}
