// Light duty, as a supervisor sets it and as its owner sees it.
import editing { Draft }
import locale
import widgets/toasts
import ../../src/light_duty { Restriction }
import ./consent_dialog { Saving }
import ./layout { Field }
import ./limit_fields { LimitFields }

pub view LightDutyNotice(restriction: Restriction) {
  <p class="alert">
    if restriction.through is some(date) {
      "On light duty through {locale.date(date)}. "
    } else {
      "On light duty until further notice. "
    }
    "Other operators can't see this, or the lower limits."
  </p>
}

pub view LightDutyForm(operator_id: Text, restriction: Restriction?) {
  var draft = Draft.of(restriction)

  <form
    class="short-form"
    data-never-store=""
    edits={edit @draft}
    key={operator_id}
    on.submit={
      var saving = Saving()
      while saving.needs_a_try() {
        await Server.light_duty.set(operator_id, saving.consent, form) catch error {
          await saving.ask(error)
        }
      }
      if saving.has_saved() { toasts.show("Saved.", kind: :success) }
    }
  >
    <label>
      <input type="checkbox" role="switch" checked={edit @draft}/>
      "Give this person lower daily limits"
    </label>
    if @draft.is_on() {
      <LimitFields limits={edit @draft.limits}/>
      <Field
        label="Last day"
        hint="Leave it blank if there's no end yet."
        type="date"
        value={edit @draft.through}
      />
    }
    if @draft.is_on() or restriction is not none {
      <footer><button class="primary">"Save"</button></footer>
    }
  </form>
}
