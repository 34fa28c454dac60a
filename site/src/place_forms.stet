// The forms for a place's details.
import editing { Draft }
import widgets/dialog { AlertDialog }
import ../../share/terms { PlaceKind }
import ../../src/places { ListedPlace }
import ../../src/rows { PlaceDetails }
import ./layout { Field, FormButtons }

pub view NewPlaceDialog(on.close) {
  var draft = Draft<PlaceDetails>.blank()

  <AlertDialog aria-label="New place" on.close={on.close()}>
    <form
      edits={edit @draft}
      key={1}
      on.submit={
        _ = await Server.places.add(form)
        on.close()
      }
    >
      <h2>"New place"</h2>
      <PlaceFields details={edit @draft}/>
      <FormButtons accept="Add" on.cancel={on.close()}/>
    </form>
  </AlertDialog>
}

pub view EditPlaceDialog(place: ListedPlace, on.close) {
  var draft = Draft.of(place.details)

  <AlertDialog aria-label="Edit a place" on.close={on.close()}>
    <form
      edits={edit @draft}
      key={place.id}
      on.submit={
        await Server.places.update(place.id, form)
        on.close()
      }
    >
      <h2>"Edit a place"</h2>
      <PlaceFields details={edit @draft}/>
      <FormButtons accept="Save" on.cancel={on.close()}/>
    </form>
  </AlertDialog>
}

view PlaceFields(edit details: Draft<PlaceDetails>) {
  <Field label="Name" value={edit @details.name} required autofocus/>
  <Field label="Area" value={edit @details.area} placeholder="A village, a district or a road"/>
  <label>
    "Kind"
    <select value={edit @details.kind}>
      for kind in PlaceKind.all { <option value={kind.name}>{kind.label}</option> }
    </select>
  </label>
  <Field
    label="Hours until a sighting is stale"
    hint="Choose fewer where the water rises quickly."
    type="number"
    value={edit @details.fresh_hours}
    required
  />
}
