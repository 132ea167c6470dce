// The dialogs that add a station and edit one.
import editing { Draft }
import widgets/dialog
import ../../src/stations { Details, ListedStation }
import ./consent_dialog { Saving, save_with_consent }
import ./layout { Field }

pub view NewStationDialog(on.close) {
  var draft = Draft<Details>.blank()

  <dialog.Dialog aria-label="New station" on.close={on.close()}>
    <form
      edits={edit @draft}
      key={"new station"}
      on.submit={
        _ = await Server.stations.add(form)
        on.close()
      }
    >
      <h2>"New station"</h2>
      <StationFields station={edit @draft}/>
      <footer>
        <button type="button" on.click={on.close()}>"Cancel"</button>
        <button class="primary">"Save"</button>
      </footer>
    </form>
  </dialog.Dialog>
}

pub view EditStationDialog(station: ListedStation, on.close) {
  var draft = Draft.of(station.details)

  <dialog.Dialog aria-label="Edit a station" on.close={on.close()}>
    <form
      edits={edit @draft}
      key={station.id}
      on.submit={
        var saving = Saving()
        while saving.needs_a_try() {
          await Server.stations.update(station.id, saving.consent, form) catch error {
            await saving.ask(error)
          }
        }
        if saving.has_saved() { on.close() }
      }
    >
      <h2>{station.details.name}</h2>
      <StationFields station={edit @draft}/>
      <footer>
        <button
          type="button"
          class="ghost aside"
          on.click={
            if await save_with_consent(
              consent => await Server.stations.retire(station.id, consent)
            ) {
              on.close()
            }
          }
        >
          "Retire"
        </button>
        <button type="button" on.click={on.close()}>"Cancel"</button>
        <button class="primary">"Save"</button>
      </footer>
    </form>
  </dialog.Dialog>
}

view StationFields(edit station: Draft<Details>) {
  <Field label="Name" value={edit @station.name} required autofocus/>
  <fieldset>
    <legend>"Strain of one turn, from 0 to 10"</legend>
    <div class="body-parts">
      <Field label="Wrists" type="number" value={edit @station.ratings.wrists} required/>
      <Field label="Shoulders" type="number" value={edit @station.ratings.shoulders} required/>
      <Field label="Back" type="number" value={edit @station.ratings.back} required/>
    </div>
  </fieldset>
  <Field
    label="Days until a qualification lapses"
    hint="Counted from a person's last worked turn here. Time already earned is kept."
    type="number"
    value={edit @station.lapse_days}
    required
  />
}
