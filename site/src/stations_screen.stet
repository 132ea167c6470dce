// The stations and their ratings.
import extra/data_table
import ../../share/strain { BodyPart, max_rating }
import ../../src/account
import ../../src/stations { ListedStation }
import ./layout { Shell }
import ./station_form { EditStationDialog, NewStationDialog }

view StationsScreen() at "/stations" in Shell {
  live listed = await Server.stations.list()
  live me = await Server.account.me()
  live table =
    data_table.table(@listed, station => station.id, columns(@me.is_supervisor), is_paged: false)
  var is_adding = false
  var edited_id: Text? = none

  <title>"Stations"</title>
  <header>
    <hgroup>
      <h1>"Stations"</h1>
      <p>
        "The points of strain that one turn adds, from 0 for none to {max_rating} for the hardest."
      </p>
    </hgroup>
    if @me.is_supervisor {
      <button class="primary" on.click={@is_adding = true}>"Add a station"</button>
    }
  </header>
  <data_table.Table table={@table} label="Stations" empty="There are no stations yet.">
    view cell(station, field) {
      if field == "actions" and station.is_retired {
        <button
          class="small"
          aria-label="Restore {station.details.name}"
          on.click={await Server.stations.restore(station.id)}
        >
          "Restore"
        </button>
      } else if field == "actions" {
        <button
          class="small"
          aria-label="Edit {station.details.name}"
          on.click={@edited_id = station.id}
        >
          "Edit"
        </button>
      } else {
        <StationCell station={station} field={field}/>
      }
    }
  </data_table.Table>
  if @is_adding { <NewStationDialog on.close={@is_adding = false}/> }
  if @listed.first_where(station => station.id == @edited_id) is some(edited) {
    <EditStationDialog station={edited} on.close={@edited_id = none}/>
  }
}

fn columns(may_edit: Bool) -> List<data_table.Column> {
  var all: List<data_table.Column> = [data_table.column("details.name", "Station")]
  for body_part in BodyPart.all {
    all.push(data_table.column("details.ratings.{body_part.name}", body_part.label))
  }

  all.push(data_table.column("details.lapse_days", "Qualification lapses after"))
  if may_edit { all.push(data_table.actions_column("Changes", width: 96)) }
  all
}

view StationCell(station: ListedStation, field: Str) {
  if BodyPart.from_name(field.cut_last('.').1 else "") is some(body_part) {
    <RatingPips rating={station.details.ratings.on(body_part)}/>
  } else if field == "details.name" {
    <strong>{station.details.name}</strong>
    if station.is_retired { " " <span class="badge">"Retired"</span> }
  } else {
    {station.details.lapse_days.with_noun("day", "days")}
  }
}

view RatingPips(rating: Int) {
  <span class="rating" class.hard={rating >= strain.hard_rating}>
    <span class="pips" aria-hidden="true">
      for pip in 0..max_rating { <i class.lit={pip < rating}></i> }
    </span>
    <b>"{rating}"</b>
  </span>
}
