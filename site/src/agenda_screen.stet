// One person's page: where they go next, and what they need to work to stay qualified.
import calls
import locale
import time { Date }
import ../../src/agenda { Agenda, OwnSkill, PlannedTurn }
import ../../src/turns { Booking }
import ./absence_lists { OwnAbsences }
import ./cover_dialog { CoverDialog }
import ./layout { Shell }
import ./light_duty_form { LightDutyForm, LightDutyNotice }
import ./standing { BothDates, StandingBadge, has_earlier_chance }
import ./strain_gauges { RatingChips, StrainSummary }
import ./turn_labels { flag_text, hours_text }

view MyTurnsScreen() at "/me" in Shell {
  live shown = await Server.agenda.of_person(none)

  <PersonPage shown={@shown}/>
}

view CrewMemberScreen(id: Text) at "/crew/{id}" in Shell {
  live shown = await Server.agenda.of_person(id)

  <PersonPage shown={@shown}/>
}

fn short_date(date: Date) -> Text {
  "{locale.date(date, :short_weekday)}, {locale.date(date, :month_and_day)}"
}

view PersonPage(shown: Agenda) {
  live title: Text = if shown.is_own { "My turns" } else { shown.workload.name }
  var to_cover: Booking? = none

  <title>{@title}</title>
  <header><h1>{@title}</h1></header>
  if shown.light_duty is some(restriction) { <LightDutyNotice restriction={restriction}/> }
  if not shown.lost_turns.is_empty() { <LostTurns lost={shown.lost_turns}/> }
  <div class="whereabouts">
    <Whereabouts
      label="Now"
      turn={shown.turns.first_where(
        turn => turn.phase is :under_way and turn.holder.ruled_out is none
      )}
      today={shown.today}
    />
    <Whereabouts
      label="Next"
      turn={shown.turns.first_where(turn => turn.phase is :upcoming)}
      today={shown.today}
    />
  </div>
  <section><h2>"Strain today"</h2><StrainSummary workload={shown.workload}/></section>
  <div class="columns">
    <section id="turns">
      <h2>"Turns"</h2>
      if shown.turns.is_empty() {
        <p class="empty">"No turns are booked. " <a href="/">"Go to the board"</a></p>
      }
      <ul class="list">
        for turn in shown.turns key (turn.holder.booking.date, turn.holder.booking.slot.round) {
          <TurnRow turn={turn} on.cover={@to_cover = turn.holder.booking}/>
        }
      </ul>
    </section>
    <section id="skills">
      <h2>"Qualifications"</h2>
      if shown.skills.is_empty() { <p class="empty">"A supervisor hasn't recorded any yet."</p> }
      <ul class="list">
        for own in shown.skills key own.skill.station_id { <SkillRow own={own}/> }
      </ul>
    </section>
  </div>
  if @to_cover is some(booking) {
    <CoverDialog booking={booking} on.close={@to_cover = none}/>
  }
  <OwnAbsences
    operator_id={shown.workload.id}
    own={shown.absences}
    today={shown.today}
    may_change={shown.may_change_absences}
  />
  if shown.may_set_light_duty {
    <section>
      <h2>"Light duty"</h2>
      <LightDutyForm operator_id={shown.workload.id} restriction={shown.light_duty}/>
    </section>
  }
}

view LostTurns(lost: [agenda.LostTurn]) {
  live described =
    lost.map(turn => Text("{turn.station} ({short_date(turn.date)}, round {turn.round + 1})"))

  <p class="alert warning">"A supervisor has taken you off {locale.list(@described)}."</p>
}

view Whereabouts(label: Str, turn: PlannedTurn?, today: Date) {
  <div class.current={turn?.phase == :under_way}>
    <span>{label}</span>
    if turn is some(planned) {
      date = planned.holder.booking.date
      <b>{planned.station}</b>
      <span>
        if date != today { "{short_date(date)}, " } {hours_text(planned.hours)}
      </span>
    } else {
      <b class="muted">"No turn"</b>
    }
  </div>
}

view TurnRow(turn: PlannedTurn, on.cover) {
  live booking = turn.holder.booking
  live decision = calls.deciding_on(@booking)
  live verb = if turn.holder.is_own { "Give back" } else { "Take off" }

  <li class="turn">
    <div>
      <span class="row"><b>{turn.station}</b><RatingChips ratings={turn.ratings}/></span>
      <small>"{short_date(@booking.date)}, {hours_text(turn.hours)}"</small>
    </div>
    if @booking.is_worked {
      <span class="badge success">"Worked"</span>
    } else if turn.holder.ruled_out is some(reason) {
      <span class="badge danger">{flag_text(reason)}</span>
    } else if turn.phase is not :upcoming {
      <span class="badge">"Not marked yet"</span>
    } else if turn.holder.may_release {
      when = "{short_date(@booking.date)}, round {@booking.slot.round + 1}"
      <span class="row end">
        <button class="small" aria-label="Who could cover? {when}" on.click={on.cover()}>
          "Who could cover?"
        </button>
        <button
          class="small"
          aria-label="{@verb} {when}"
          on.click={await Server.turns.release(@decision.seen)}
        >
          {@verb}
        </button>
      </span>
    }
  </li>
}

view SkillRow(own: OwnSkill) {
  <li>
    <div>
      <span class="row"><b>{own.station}</b><StandingBadge skill={own.skill}/></span>
      <BothDates skill={own.skill}/>
      if advice(own) is some(text) { <small>{text}</small> }
    </div>
    if own.rescue is some(:claimable(date, slot)) {
      <button
        class="primary small"
        aria-label="Claim {own.station}"
        on.click={await Server.turns.claim_turn(date, slot)}
      >
        "Claim it"
      </button>
    }
  </li>
}

fn advice(own: OwnSkill) -> Text? {
  match own.rescue {
    some(:booked(date)) => "The turn on {short_date(date)} renews it, once it's marked."
    some(:claimable(date, slot)) => "Round {slot.round + 1} is open on {short_date(date)}."
    some(:no_turn_fits) => "No open turn fits in time. Ask your supervisor."
    none if own.skill.standing is :lapsed =>
      "Its last day was {short_date(own.skill.through)}. It needs a new sign-off from a supervisor."
    none if has_earlier_chance(own.skill) => none
    none => "Good through {short_date(own.skill.through)}."
  }
}
