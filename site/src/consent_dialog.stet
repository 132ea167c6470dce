// The server refuses some changes, such as one that would reopen booked turns, until the supervisor
// has seen what they'd do and agreed.
import calls { CallError }
import widgets/dialog
import ../../share/consent { Consent, Question, asked_by }

// The dialog's title, and the label of the button that agrees.
table wording(question: Question) -> (Str, Str) {
  :reopen   => ("Reopen booked turns?", "Save and reopen")
  :rename   => ("Rename this person?", "Rename and invite")
  :withdraw => ("Withdraw this invitation?", "Withdraw")
}

// Saves, and asks whenever the server wants agreement, even again if what they agreed to has
// changed in the meantime. Returns false if they back out.
pub fn save_with_consent(save: fn(Consent?) fails CallError) -> Bool {
  var saving = Saving()
  while saving.needs_a_try() {
    await save(saving.consent) catch error { await saving.ask(error) }
  }

  saving.has_saved()
}

// The same, a try at a time, for a form that edits a draft. Each of its tries has to read `form`,
// to mark what someone else saved during the question, and a closure can't do that.
pub type Saving { pub readonly consent: Consent? = none, stage: Stage = :to_send }

type Stage = to_send | sent | backed_out

pub fn Saving.new() -> Saving { Saving {} }

pub fn Saving.needs_a_try(edit self) -> Bool {
  if @stage is not :to_send { return false }
  @stage = :sent
  true
}

// Asks, if that's why the try was refused. Any other failure is passed on.
pub fn Saving.ask(edit self, error: CallError) {
  wanted = asked_by(error) else fail error
  (title, accept) = wording(wanted.question() else fail error)
  agrees = await dialog.confirm(
    title,
    detail: error.message,
    accept: accept,
    decline: "Go back",
    is_destructive: true,
  )

  self = if agrees { Saving { consent: wanted } } else { Saving { stage: :backed_out } }
}

pub fn Saving.has_saved(self) -> Bool { @stage is :sent }
