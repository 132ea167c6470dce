// The grid of stations and rounds.
import avatar { Avatar }
import calls
import icons { Icon }
import locale
import time { Date }
import extra/data_table
import ../../share/wording { time_left }
import ../../src/board { Board, Cell, Holder, RoundHeading }
import ../../src/day { Slot }
import ../../src/schedule { Hours }
import ../../src/turns
import ./strain_gauges { RatingChips }

pub fn hours_text(hours: Hours) -> Text {
  "{locale.time(hours.starts)} – {locale.time(hours.ends)}"
}

// A round's column has the round's index for its field.
fn columns(rounds: Size) -> List<data_table.Column> {
  var all: List<data_table.Column> = [data_table.column("name", "Station", sortable: false)]
  for round in 0..rounds {
    all.push(data_table.column("{round}", "Round {round + 1}", width: 200, has_data: false))
  }

  all
}

pub view BoardGrid(shown: Board) {
  live table =
    data_table.table(shown.rows, row => row.id, columns(shown.rounds.size), is_paged: false)

  <data_table.Table
    id="board"
    class="pin-first"
    table={@table}
    label="Turns"
    empty="There are no stations yet."
  >
    view header(index, column) {
      if shown.rounds.get(index - 1) is some(heading) {
        <RoundHeader label={column.label} heading={heading}/>
      } else {
        <data_table.Header table={@table} index={index} column={column}/>
      }
    }
    view cell(row, field) {
      if Size.of(field.to_int() else -1) is some(round) and row.cells.get(round) is some(content) {
        <OperatorCell
          cell={content}
          date={shown.date}
          slot={Slot { round, station_id: row.id }}
          place="{row.name}, round {round + 1}"
        />
      } else {
        <span class="station"><strong>{row.name}</strong><RatingChips ratings={row.ratings}/></span>
      }
    }
  </data_table.Table>
}

view RoundHeader(label: Str, heading: RoundHeading) {
  <th scope="col" class="round" class.now={heading.phase is :under_way}>
    <strong>{label}</strong>
    if heading.phase is :under_way { <span class="badge primary">"Now"</span> }
    <small>{hours_text(heading.hours)}</small>
  </th>
}

view OperatorCell(cell: Cell, date: Date, slot: Slot, place: Str) {
  match cell {
    :held(holder) => <HeldTurn holder={holder} place={place} key={date}/>
    :claimable(lapses_in) => {
      <button
        class="plain turn open"
        class.renews={lapses_in is not none}
        aria-label="Claim {place}"
        on.click={await Server.turns.claim_turn(date, slot)}
      >
        <Icon name={icons.plus}/>
        <span class="words">
          <b>
            if lapses_in is none { "Claim" } else { "Claim to stay qualified" }
          </b>
          if lapses_in is some(days_left) { <small>{time_left(days_left)}</small> }
        </span>
      </button>
    }
    :blocked(summary, explanation) => {
      <div class="turn idle" data-tip={explanation}>
        <span class="words">"Open"<small>{summary}</small></span>
      </div>
    }
    :retired => <div class="turn idle"><span class="words">"Retired"</span></div>
    :closed | :assignable(_) => <div class="turn idle"><span class="words">"Unfilled"</span></div>
  }
}

view HeldTurn(holder: Holder, place: Str) {
  live decision = calls.deciding_on(holder.booking)

  <div class="turn held" class.worked={holder.booking.is_worked} class.own={holder.is_own}>
    <HolderName holder={holder}/>
    if holder.may_release {
      <button
        class="ghost icon small"
        aria-label="Give back {place}"
        data-tip="Give it back"
        on.click={await Server.turns.release(@decision.seen)}
      >
        <Icon name={icons.x}/>
      </button>
    }
  </div>
}

view HolderName(holder: Holder) {
  <Avatar name={holder.name}/>
  <span class="words">
    <b>{holder.name}</b>
    if holder.booking.is_worked {
      <small class="success">"✓ Worked"</small>
    } else if holder.lapses_in is not none {
      <small class="warning">"Renews if worked"</small>
    }
  </span>
}
