// How a qualification's time is shown, wherever it appears.
import ../../share/wording { month_and_day, time_left }
import ../../src/skills { Skill }

pub fn has_earlier_chance(skill: Skill) -> Bool {
  skill.last_chance != skill.through and skill.standing is not :lapsed
}

pub view StandingBadge(skill: Skill) {
  match skill.standing {
    :current(days_left) => <span class="badge success">{time_left(days_left)}</span>
    :lapsing(0) if has_earlier_chance(skill) => <span class="badge warning">"Last chance"</span>
    :lapsing(days_left) => <span class="badge warning">{time_left(days_left)}</span>
    :no_chance_left => <span class="badge danger">"No chance left"</span>
    :lapsed => <span class="badge danger">"Lapsed"</span>
  }
}

// This draws nothing unless the two dates differ.
pub view BothDates(skill: Skill) {
  if has_earlier_chance(skill) {
    <small class="both-dates">
      if skill.last_chance is some(date) { <span>"Last chance {month_and_day(date)}. "</span> }
      <span>"Last day {month_and_day(skill.through)}."</span>
    </small>
  }
}
