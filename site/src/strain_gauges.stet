// Bars that show a day's strain against its limits.
import extra/data_table
import ../../share/strain { BodyPart, Ratings }
import ../../src/workloads { Gauge, Workload }
import ./person_link { PersonLink }

// A gauge turns amber at this share of its limit.
const nearly_full_percent = 85

fn gauge_for(workload: Workload, body_part: BodyPart) -> Gauge {
  match body_part {
    :wrists => workload.wrists
    :shoulders => workload.shoulders
    :back => workload.back
  }
}

view GaugeBar(gauge: Gauge) {
  live scale = max(max(gauge.limit, gauge.total), 1)

  <span
    class="gauge"
    class.nearly-full={gauge.total * 100 >= @scale * nearly_full_percent}
    class.over={gauge.total > gauge.limit}
    data-tip="{gauge.worked} worked, and {gauge.total - gauge.worked} more booked"
  >
    <span class="bar" aria-hidden="true">
      <i class="worked" style.width="{gauge.worked * 100 / @scale}%"></i>
      <i class="booked" style.width="{(gauge.total - gauge.worked) * 100 / @scale}%"></i>
    </span>
    <span class="figure"><b>"{gauge.total}"</b>" of {gauge.limit}"</span>
  </span>
}

pub view StrainSummary(workload: Workload, is_own: Bool = false) {
  <dl class="summary">
    for body_part in BodyPart.all {
      <div>
        <dt>
          if is_own { "Your {body_part.name}" } else { {body_part.label} }
        </dt>
        <dd><GaugeBar gauge={gauge_for(workload, body_part)}/></dd>
      </div>
    }
  </dl>
}

pub view StrainTable(workloads: List<Workload>) {
  live table = data_table.table(
    workloads,
    workload => workload.id,
    columns(),
    default_sort: "name",
    is_paged: false,
  )

  <section id="strain" class="stack">
    <div class="row">
      <h2>"Strain for the day"</h2>
      <small class="legend end"><i class="worked"></i>"Worked"<i class="booked"></i>"Booked"</small>
    </div>
    <data_table.Table
      table={@table}
      label="Strain for the day"
      empty="Nobody has been signed off for a station yet."
    >
      view cell(workload, field) {
        if BodyPart.from_name(field.cut('.').0) is some(body_part) {
          <GaugeBar gauge={gauge_for(workload, body_part)}/>
        } else if field == "turns" {
          "{workload.turns}"
        } else {
          <PersonLink id={workload.id} name={workload.name}/>
        }
      }
    </data_table.Table>
  </section>
}

fn columns() -> List<data_table.Column> {
  var all: List<data_table.Column> = [
    data_table.column("name", "Person"),
    data_table.column("turns", "Turns", width: 96),
  ]
  for body_part in BodyPart.all {
    all.push(data_table.column("{body_part.name}.total", body_part.label))
  }

  all
}

// A station's ratings, in the least space.
pub view RatingChips(ratings: Ratings) {
  <span class="chips">
    for body_part in BodyPart.all {
      rating = ratings.on(body_part)
      <span class.hard={rating >= strain.hard_rating} data-tip="{body_part.label}: {rating} a turn">
        "{body_part.label.first_bytes(1)} {rating}"
      </span>
    }
  </span>
}
