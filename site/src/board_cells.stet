// One turn on the board. `place` names it for a screen reader.
import avatar { Avatar }
import calls
import icons { Icon }
import time { Date }
import ../../share/wording { time_left }
import ../../src/board { Cell, Holder }
import ../../src/day { Slot }
import ../../src/turns { Booking }
import ./turn_labels { flag_text }

pub view SupervisorCell(cell: Cell, place: Str, has_started: Bool, on.open) {
  match cell {
    :held(holder) => {
      <button
        class="plain turn held"
        class.worked={holder.booking.is_worked}
        aria-label="{place}: {holder.name}"
        on.click={on.open()}
      >
        <HolderName holder={holder} needs_mark={has_started}/>
      </button>
    }
    :assignable(suggestion) => {
      <button
        class="plain turn open"
        class.renews={suggestion?.lapses_in is not none}
        aria-label="Fill {place}"
        on.click={on.open()}
      >
        if suggestion is some(pick) {
          <Icon name={icons.sparkles}/>
          <span class="words">
            <b>"{pick.name}?"</b>
            <small>
              if pick.lapses_in is some(days_left) {
                "{time_left(days_left)} to renew"
              } else {
                "Suggested"
              }
            </small>
          </span>
        } else {
          <Icon name={icons.plus}/>
          <span class="words muted">
            if has_started { "Unfilled" } else { "Nobody to spare" }
          </span>
        }
      </button>
    }
    else => <IdleCell cell={cell}/>
  }
}

pub view OperatorCell(cell: Cell, date: Date, slot: Slot, place: Str, on.cover: Booking) {
  match cell {
    :held(holder) => <HeldTurn
      holder={holder}
      place={place}
      key={date}
      on.cover={on.cover(holder.booking)}
    />
    :claimable(lapses_in) => {
      <button
        class="plain turn open"
        class.renews={lapses_in is not none}
        aria-label="Claim {place}"
        on.click={await Server.turns.claim_turn(date, slot)}
      >
        <Icon name={icons.plus}/>
        <span class="words">
          <b>
            if lapses_in is none { "Claim" } else { "Claim to stay qualified" }
          </b>
          if lapses_in is some(days_left) { <small>{time_left(days_left)}</small> }
        </span>
      </button>
    }
    :blocked(summary, explanation) => {
      <div class="turn idle" data-tip={explanation}>
        <span class="words">"Open"<small>{summary}</small></span>
      </div>
    }
    else => <IdleCell cell={cell}/>
  }
}

view HeldTurn(holder: Holder, place: Str, on.cover) {
  live decision = calls.deciding_on(holder.booking)

  <div class="turn held" class.worked={holder.booking.is_worked} class.own={holder.is_own}>
    <HolderName holder={holder}/>
    if holder.may_release {
      <button
        class="ghost icon small"
        aria-label="Give back {place}"
        data-tip="Give it back"
        on.click={await Server.turns.release(@decision.seen)}
      >
        <Icon name={icons.x}/>
      </button>
      <button class="small cover" aria-label="Who could cover? {place}" on.click={on.cover()}>
        "Who could cover?"
      </button>
    }
  </div>
}

view HolderName(holder: Holder, needs_mark: Bool = false) {
  <Avatar name={holder.name}/>
  <span class="words">
    <b>{holder.name}</b>
    if holder.booking.is_worked {
      <small class="success">"✓ Worked"</small>
    } else if holder.ruled_out is some(reason) {
      <small class="danger">{flag_text(reason)}</small>
    } else if needs_mark {
      <small class="primary">"To be marked"</small>
    } else if holder.lapses_in is not none {
      <small class="warning">"Renews if worked"</small>
    }
  </span>
}

view IdleCell(cell: Cell) {
  <div class="turn idle">
    <span class="words">
      match cell {
        :retired => "Retired"
        :line_closed => "Closed"
        else => "Unfilled"
      }
    </span>
  </div>
}
