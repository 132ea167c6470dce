// The server refuses a change that would leave booked turns no longer fitting, until the supervisor
// has seen which they are and agreed to reopen them.
import calls { CallError }
import widgets/dialog
import ../../share/wording

// Asks, if that's why the call was refused. Any other failure is passed on.
pub fn agrees_to_reopen(error: CallError) -> Bool {
  if error.code != wording.would_reopen { fail error }
  await dialog.confirm(
    "Reopen booked turns?",
    detail: error.message,
    accept: "Save and reopen",
    decline: "Go back",
    is_destructive: true,
  )
}

// `save` is told whether it may reopen turns. Returns false if the supervisor backs out. A form has
// to spell this out, since `form` can't be used in a closure.
pub fn save_with_consent(save: fn(Bool) fails CallError) -> Bool {
  await save(false) catch error {
    if not await agrees_to_reopen(error) { return false }
    await save(true)
  }

  true
}
