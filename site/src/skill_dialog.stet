// Where a supervisor signs someone off for a station, or withdraws that.
import calls
import locale
import time { Date }
import widgets/dialog
import widgets/toasts
import ../../src/skills { Skill, SkillRow }
import ../../src/stations { RatedStation }
import ./consent_dialog { save_with_consent }
import ./layout { Field }
import ./standing { StandingBadge, has_earlier_chance }

pub view SkillDialog(person: SkillRow, station: RatedStation, today: Date, on.close) {
  live skill = person.skills.first_where(it => it.station_id == station.id)
  live needs_sign_off = (@skill?.standing else :lapsed) is :lapsed

  fn sign_off(since: Date) {
    if await Server.skills.sign_off(person.id, station.id, since) is some(notice) {
      toasts.show(notice, kind: :warning, duration: 0s)
    }

    await on.close()
  }

  <dialog.Dialog aria-label="Qualification" on.close={on.close()}>
    // allow(unchecked-edit): The date only suggests today, and replaces nothing that is shown.
    <form on.submit={await sign_off(form)}>
      <hgroup><h2>{person.name}</h2><p>{station.name}</p></hgroup>
      if @skill is some(skill) {
        <p class="row">
          <StandingBadge skill={skill}/>
          "Signed off {locale.date(skill.since)}. Last day: {locale.date(skill.through)}."
          if has_earlier_chance(skill) and skill.last_chance is some(date) {
            " Last chance: {locale.date(date)}."
          }
        </p>
      }
      if @needs_sign_off {
        <Field
          label="Trained on"
          hint="The qualification's time counts from this day."
          name="since"
          type="date"
          value={today}
          required
        />
      }
      <footer>
        <button type="button" on.click={on.close()}>"Close"</button>
        if @skill is some(skill) { <WithdrawButton skill={skill} on.done={on.close()}/> }
        if @needs_sign_off { <button class="primary">"Sign off"</button> }
      </footer>
    </form>
  </dialog.Dialog>
}

view WithdrawButton(skill: Skill, on.done) {
  live decision = calls.deciding_on(skill)

  <button
    type="button"
    class="danger"
    on.click={
      if await save_with_consent(consent => await Server.skills.withdraw(consent, @decision.seen)) {
        await on.done()
      }
    }
  >
    "Withdraw"
  </button>
}
