// The server refuses a change that would leave booked turns no longer fitting, until the supervisor
// has seen which they are and agreed to reopen them.
import calls { CallError }
import widgets/dialog
import ../../share/consent { Consent, asked_by }

// Asks, if that's why the call was refused, and returns none if the supervisor backs out. Any other
// failure is passed on.
pub fn ask_consent(error: CallError) -> Consent? {
  wanted = asked_by(error) else fail error
  agrees = await dialog.confirm(
    "Reopen booked turns?",
    detail: error.message,
    accept: "Save and reopen",
    decline: "Go back",
    is_destructive: true,
  )

  if agrees { wanted } else { none }
}

// Asks again if the turns have changed in the meantime. Returns false if the supervisor backs out.
// A form has to spell this out, since `form` can't be used in a closure.
pub fn save_with_consent(save: fn(Consent?) fails CallError) -> Bool {
  var given: Consent? = none
  loop {
    await save(given) catch error {
      given = await ask_consent(error) else return false
      continue
    }

    return true
  }
}
