// The grid of stations and rounds.
import locale
import extra/data_table
import ../../src/board { Board, Cell, Holder, RoundHeading }
import ../../src/day { Slot }
import ../../src/turns { Booking }
import ./board_cells { OperatorCell, SupervisorCell }
import ./strain_gauges { RatingChips }
import ./turn_labels { hours_text }

// A round's column has the round's index for its field.
fn columns(rounds: Size) -> List<data_table.Column> {
  var all: List<data_table.Column> = [data_table.column("name", "Station", sortable: false)]
  for round in 0..rounds {
    all.push(data_table.column("{round}", "Round {round + 1}", width: 200, has_data: false))
  }

  all
}

pub view BoardGrid(shown: Board, is_supervisor: Bool, on.open: Slot, on.cover: Booking) {
  live table =
    data_table.table(shown.rows, row => row.id, columns(shown.rounds.size), is_paged: false)

  <data_table.Table
    id="board"
    class="pin-first"
    table={@table}
    label="Turns"
    empty="There are no stations yet."
  >
    view header(index, column) {
      if shown.rounds.get(index - 1) is some(heading) {
        <RoundHeader label={column.label} heading={heading}/>
      } else {
        <data_table.Header table={@table} index={index} column={column}/>
      }
    }
    view cell(row, field) {
      if Size.of(field.to_int() else -1) is some(round) and row.cells.get(round) is some(content) {
        (slot, place) = (Slot { round, station_id: row.id }, "{row.name}, round {round + 1}")
        heading = shown.rounds[round]
        <div class="cell">
          // A phone shows each station as a card, without the grid's header.
          <small class="narrow-only when" class.primary={heading.phase is :under_way}>
            {locale.time(heading.hours.starts)}
          </small>
          if is_supervisor {
            <SupervisorCell
              cell={content}
              place={place}
              has_started={heading.phase is not :upcoming}
              on.open={on.open(slot)}
            />
          } else {
            <OperatorCell
              cell={content}
              date={shown.date}
              slot={slot}
              place={place}
              on.cover={on.cover(value)}
            />
          }
        </div>
      } else {
        <span class="station"><strong>{row.name}</strong><RatingChips ratings={row.ratings}/></span>
      }
    }
  </data_table.Table>
}

view RoundHeader(label: Str, heading: RoundHeading) {
  <th scope="col" class="round" class.now={heading.phase is :under_way}>
    <strong>{label}</strong>
    if heading.phase is :under_way { <span class="badge primary">"Now"</span> }
    <small>{hours_text(heading.hours)}</small>
  </th>
}
