// Who could take a turn, and why the others can't.
import avatar { Avatar }
import ../../share/wording { time_left }
import ../../src/suggestions { Choices }
import ../../src/workloads { Workload }
import ./strain_gauges { StrainSummary }

// `button` is drawn beside each person who could.
pub view ChoiceList(
  choices: Choices,
  suggested_id: Text? = none,
  button: view(Workload) = view(_) {},
) {
  if choices.available.is_empty() {
    <p class="empty">"Nobody who is qualified can take this turn."</p>
  } else {
    <p class="muted">"Best fit first. The bars show their day with this turn added."</p>
  }
  <ul class="choices">
    for person in choices.available key person.workload.id {
      workload = person.workload
      <li class.suggested={workload.id == suggested_id}>
        <div class="row">
          <span class="person"><Avatar name={workload.name}/><b>{workload.name}</b></span>
          if person.lapses_in is some(days_left) {
            <span class="badge warning">{time_left(days_left)}</span>
          }
          if workload.id == suggested_id { <span class="badge primary">"Suggested"</span> }
          button(workload)
        </div>
        <StrainSummary workload={workload}/>
      </li>
    }
  </ul>
  if not choices.unavailable.is_empty() {
    <h3>"Can't take it"</h3>
    <ul class="unavailable">
      for person in choices.unavailable {
        <li>"{person.name} " <span class="muted">{person.reason}</span></li>
      }
    </ul>
  }
}
