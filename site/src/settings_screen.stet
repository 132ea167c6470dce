// Where a supervisor sets the daily limits and the rounds.
import editing { Draft }
import widgets/combobox
import widgets/toasts
import ../../share/strain { Limits }
import ../../src/line
import ../../src/schedule { Schedule }
import ./consent_dialog { Saving }
import ./layout { Shell }
import ./limit_fields { LimitFields }

view SettingsScreen() at "/settings" in Shell {
  live current = await Server.line.current()

  <title>"Limits and rounds"</title>
  <header><h1>"Limits and rounds"</h1></header>
  <div class="columns">
    <section><h2>"Daily limits"</h2><LimitsForm limits={@current.limits}/></section>
    <section><h2>"Rounds"</h2><ScheduleForm saved={@current.schedule}/></section>
  </div>
}

view LimitsForm(limits: Limits) {
  var draft = Draft.of(limits)

  <form
    edits={edit @draft}
    key={"limits"}
    on.submit={
      var saving = Saving()
      while saving.needs_a_try() {
        await Server.line.set_limits(saving.consent, form) catch error { await saving.ask(error) }
      }
      if saving.has_saved() { toasts.show("The limits apply from today.", kind: :success) }
    }
  >
    <p class="muted">
      "Each turn adds its station's ratings to a person's day. " "Nobody can be booked past these totals."
    </p>
    <LimitFields limits={edit @draft}/>
    <footer><button class="primary">"Save limits"</button></footer>
  </form>
}

view ScheduleForm(saved: Schedule) {
  var draft = Draft.of(saved)

  <form
    edits={edit @draft}
    key={"schedule"}
    on.submit={
      var saving = Saving()
      while saving.needs_a_try() {
        await Server.line.set_schedule(saving.consent, form) catch error { await saving.ask(error) }
      }
      if saving.has_saved() { toasts.show("The rounds are saved.", kind: :success) }
    }
  >
    <p class="muted">
      "People change stations after each round. " "A day whose work has begun keeps the rounds that it had."
    </p>
    for i in 0..@draft.rounds.size {
      <div class="hours">
        <b>"Round {i + 1}"</b>
        <input
          type="time"
          aria-label="Round {i + 1} starts"
          value={edit @draft.rounds[i].starts}
          required
        />
        "to"
        <input
          type="time"
          aria-label="Round {i + 1} ends"
          value={edit @draft.rounds[i].ends}
          required
        />
      </div>
    }
    <div class="row">
      <button type="button" class="small" on.click={_ = @draft.rounds.add()}>"Add a round"</button>
      <button
        type="button"
        class="ghost small"
        disabled={@draft.rounds.size <= 1}
        on.click={_ = @draft.rounds.pop()}
      >
        "Remove the last round"
      </button>
    </div>
    <TimeZoneField time_zone={edit @draft.time_zone}/>
    <footer><button class="primary">"Save rounds"</button></footer>
  </form>
}

view TimeZoneField(edit time_zone: Draft<Text>) {
  live offered = Server.line.time_zones(@time_zone.text())

  <label>
    "The factory's time zone"
    <combobox.Combobox
      aria-label="Time zone"
      placeholder="Type a nearby city"
      text={@time_zone.text()}
      options={@offered else []}
      on.input={@time_zone.set(value)}
      on.pick={@time_zone.set(value)}
    >
      view row(name) { {name} }
    </combobox.Combobox>
  </label>
}
