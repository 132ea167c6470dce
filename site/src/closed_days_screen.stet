// Where a supervisor sets the weekdays on which the line runs, and closes or opens single dates.
import calls
import editing { Draft }
import locale
import time { Date }
import widgets/toasts
import ../../src/attendance { Opening, Weekday, Weekdays }
import ../../src/closed_days { SingleDate }
import ./consent_dialog { Saving, save_with_consent }
import ./layout { Field, Shell }

// The board's link fills in `date`.
view ClosedDaysScreen(date: Date? = none) at "/days" in Shell {
  live calendar = await Server.closed_days.current()

  <title>"Closed days"</title>
  <header>
    <hgroup>
      <h1>"Closed days"</h1><p>"Qualifications keep running while the line is closed."</p>
    </hgroup>
  </header>
  <div class="columns">
    <section><h2>"Weekdays"</h2><WeekdaysForm saved={@calendar.weekdays}/></section>
    <section>
      <h2>"Single dates"</h2>
      <SingleDateForm suggested={date}/>
      if @calendar.single_dates.is_empty() {
        <p class="empty">"Every date goes by its weekday."</p>
      }
      <ul id="dates" class="list">
        for single in @calendar.single_dates { <SingleDateRow single={single}/> }
      </ul>
    </section>
  </div>
}

view WeekdaysForm(saved: Weekdays) {
  var draft = Draft.of(saved)

  <form
    edits={edit @draft}
    key={"weekdays"}
    on.submit={
      var saving = Saving()
      while saving.needs_a_try() {
        await Server.closed_days.set_weekdays(saving.consent, form) catch error {
          await saving.ask(error)
        }
      }
      if saving.has_saved() {
        toasts.show("The weekdays apply from tomorrow.", kind: :success)
      }
    }
  >
    <fieldset>
      <legend>"The line runs on"</legend>
      for weekday in Weekday.all {
        <label>
          <input type="checkbox" value={weekday.name} checked={edit @draft}/>{weekday.label}
        </label>
      }
    </fieldset>
    <p class="muted">"A change applies from tomorrow."</p>
    <footer><button class="primary">"Save weekdays"</button></footer>
  </form>
}

view SingleDateForm(suggested: Date?) {
  fn save(date: Date, opening: Opening) {
    _ = await save_with_consent(
      consent => await Server.closed_days.set_date(consent, date, opening)
    )
  }

  // allow(unchecked-edit): The date only suggests the board's, and replaces nothing that is shown.
  <form on.submit={await save(form)}>
    <Field
      label="Date"
      hint="This overrides its weekday."
      name="date"
      type="date"
      value={suggested}
      required
    />
    <footer>
      <button name="opening" value="closed">"Close this date"</button>
      <button name="opening" value="open">"Open this date"</button>
    </footer>
  </form>
}

view SingleDateRow(single: SingleDate) {
  live decision = calls.deciding_on(single)
  live described = "{locale.date(single.date, :short_weekday)}, {locale.date(single.date)}"

  <li>
    <div class="row">
      <a href="/?date={single.date}">{@described}</a>
      match single.opening {
        :open => <span class="badge success">"Open"</span>
        :closed => <span class="badge">"Closed"</span>
      }
    </div>
    <button
      class="small"
      aria-label="Undo {@described}"
      on.click={
        _ = await save_with_consent(
          consent => await Server.closed_days.undo_date(consent, @decision.seen)
        )
      }
    >
      "Undo"
    </button>
  </li>
}
