// The first screen: one day's turns, and the strain that they add up to.
import icons { Icon }
import locale
import time { Date }
import ../../src/account
import ../../src/board { Board }
import ../../src/day { Slot }
import ../../src/turns { Booking }
import ../../src/workloads
import ./absence_lists { AwayList }
import ./board_grid { BoardGrid }
import ./cover_dialog { CoverDialog }
import ./getting_started { GettingStarted }
import ./layout { Shell }
import ./strain_gauges { StrainSummary, StrainTable }
import ./turn_dialog { TurnDialog }
import ./week_strip { WeekStrip }

view BoardScreen(date: Date? = none) at "/" in Shell {
  live me = await Server.account.me()
  live shown = await Server.board.of_day(date)
  live week = await Server.board.week(date)
  live loads = await Server.workloads.of_day(date)
  var opened: (Date, Slot)? = none
  var to_cover: Booking? = none

  <title>"Board"</title>
  <header>
    <hgroup>
      <h1>"{locale.date(@shown.date, :weekday)}, {locale.date(@shown.date, :month_and_day)}"</h1>
      <p id="coverage">{coverage(@shown)}</p>
    </hgroup>
    if @shown.date != @shown.today { <a class="button ghost" href="/">"Back to today"</a> }
    <BookSuggestionsButton shown={@shown}/>
  </header>
  if @me.is_supervisor and @loads.is_empty() {
    <GettingStarted has_stations={not @shown.rows.is_empty()}/>
  }
  <WeekStrip week={@week} chosen={@shown.date} today={@shown.today}/>
  if @shown.is_closed {
    <p class="alert">
      "The line is closed on this day. "
      if @me.is_supervisor { <a href="/days?date={@shown.date}">"Change that"</a> }
    </p>
  }
  if @loads.first_where(load => load.id == @me.id) is some(own) {
    <div class="card own-strain"><StrainSummary workload={own} is_own/></div>
  }
  <BoardGrid
    shown={@shown}
    is_supervisor={@me.is_supervisor}
    on.open={@opened = (@shown.date, value)}
    on.cover={@to_cover = value}
  />
  if @opened is some((opened_on, slot)) and opened_on == @shown.date {
    <TurnDialog
      shown={@shown}
      slot={slot}
      on.cover={
        @opened = none
        @to_cover = value
      }
      on.close={@opened = none}
    />
  }
  if @to_cover is some(booking) {
    <CoverDialog booking={booking} on.close={@to_cover = none}/>
  }
  if not @shown.away.is_empty() {
    <AwayList away={@shown.away} round_count={@shown.rounds.size}/>
  }
  <StrainTable workloads={@loads}/>
}

view BookSuggestionsButton(shown: Board) {
  live assignments = shown.rows.flat_map(row => row.cells).filter_map(cell => {
    if cell is :assignable(suggestion) { suggestion?.assignment } else { none }
  })

  if not @assignments.is_empty() {
    <button class="primary" on.click={await Server.turns.assign_all(shown.date, @assignments)}>
      <Icon name={icons.sparkles}/>
      "Book {@assignments.size.with_noun("suggestion", "suggestions")}"
    </button>
  }
}

fn coverage(shown: Board) -> Text {
  if shown.is_closed { return "Closed" }

  cells = shown.rows.flat_map(row => row.cells).filter(cell => cell is not :retired)
  filled = cells.count(cell => cell is :held(_))
  worked = cells.count(cell => cell is :held(holder) and holder.booking.is_worked)
  "{filled} of {cells.size} turns filled, {worked} marked as worked"
}
