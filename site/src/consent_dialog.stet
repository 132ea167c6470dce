// The server refuses some changes, such as one that would reopen booked turns, until the supervisor
// has seen what they'd do and agreed.
import calls { CallError }
import widgets/dialog
import ../../share/consent { Consent, Question, asked_by }

// The dialog's title, and the label of the button that agrees.
table wording(question: Question) -> (Str, Str) {
  :reopen   => ("Reopen booked turns?", "Save and reopen")
  :rename   => ("Rename this person?", "Rename and invite")
  :withdraw => ("Withdraw this invitation?", "Withdraw")
}

// Asks, if that's why the call was refused, and returns none if the supervisor backs out. Any other
// failure is passed on.
pub fn ask_consent(error: CallError) -> Consent? {
  wanted = asked_by(error) else fail error
  (title, accept) = wording(wanted.question() else fail error)
  agrees = await dialog.confirm(
    title,
    detail: error.message,
    accept: accept,
    decline: "Go back",
    is_destructive: true,
  )

  if agrees { wanted } else { none }
}

// Asks again if what they agreed to has changed in the meantime. Returns false if they back out.
// A form has to spell this out, since `form` can't be used in a closure.
pub fn save_with_consent(save: fn(Consent?) fails CallError) -> Bool {
  var given: Consent? = none
  loop {
    await save(given) catch error {
      given = await ask_consent(error) else return false
      continue
    }

    return true
  }
}
