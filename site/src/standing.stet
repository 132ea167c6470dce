// How a qualification's time is shown, wherever it appears.
import ../../share/wording { time_left }
import ../../src/qualification { Standing }

pub view StandingBadge(standing: Standing) {
  match standing {
    :current(days_left) => <span class="badge success">{time_left(days_left)}</span>
    :lapsing(days_left) => <span class="badge warning">{time_left(days_left)}</span>
    :no_chance_left => <span class="badge danger">"No chance left"</span>
    :lapsed => <span class="badge danger">"Lapsed"</span>
  }
}
