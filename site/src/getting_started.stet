// What a supervisor sees on the board until someone has been signed off for a station.
import icons { Icon }

pub view GettingStarted(has_stations: Bool) {
  <div class="card stack" id="getting-started">
    <h2>"Set up your line"</h2>
    <ol class="list">
      <Step
        href="/settings"
        icon={icons.gauge}
        label="Check the limits and rounds"
        hint="Choose the factory's time zone too."
      />
      if not has_stations {
        <Step
          href="/stations"
          icon={icons.factory}
          label="Add your stations"
          hint="Rate each for wrists, shoulders and back."
        />
      }
      <Step
        href="/people"
        icon={icons.users}
        label="Invite the crew"
        hint="Each gets a link by email."
      />
      <Step
        href="/qualifications"
        icon={icons.badge_check}
        label="Record who is qualified"
        hint="Then they can claim turns."
      />
    </ol>
  </div>
}

view Step(icon: icons.Drawing, label: Str, hint: Str, ...a) {
  <li><Icon name={icon}/><div><a ...>{label}</a><small>{hint}</small></div></li>
}
