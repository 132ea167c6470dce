import calls { Seen }
import server/scenarios
import ./main { play }
import ./sample { assigning, booking, claiming, refusal, set_up_line }

test "the board offers an operator just what the server allows them" with scenarios {
  play(() => {
    line = set_up_line()
    line.sam.send(assigning(1, 1, line.press, line.bo_id))
    line.ann.send(claiming(1, 3, line.weld))
    for row in line.bo.send(Server.board.of_day(none)).rows {
      for round, cell in row.cells {
        is_claimed = refusal(line.bo, claiming(1, round + 1, row.id)) is none
        expect is_claimed == (cell is :claimable(_))
        if is_claimed {
          line.bo.send(Server.turns.release(Seen.of(booking(1, round + 1, row.id, line.bo_id))))
        }

        if cell is :held(holder) {
          expect holder.may_release
            == (refusal(line.bo, Server.turns.release(Seen.of(holder.booking))) is none)
        }
      }
    }
  })
}

test "the calendar's first and last days have an empty board, which can't be booked"
    with scenarios {
  play(() => {
    line = set_up_line()
    date = Date.parse(each("0000-01-01", "9999-12-31")) else never
    expect line.sam.send(Server.board.of_day(date)).rows[0].cells.all(cell => cell is :closed)
    expect line.sam.send(Server.board.week(date)).any(coverage => coverage.date == date)
    expect line.sam.send(Server.turns.assign(date, sample.slot(1, line.weld), line.ann_id)) fails e
      and e.kind is :invalid
  })
}
