// The coordinators' list of places.
import calls
import icons { Icon }
import extra/data_table { column }
import ../../src/places { ListedPlace }
import ./layout { Shell }
import ./place_forms { EditPlaceDialog, NewPlaceDialog }

view PlacesScreen() at "/places" in Shell {
  live listed = await Server.places.list()
  live columns = [
    column("details.name", "Place", cell_class: "wrap"),
    column("details.area", "Where", cell_class: "wrap"),
    column("details.kind", "Type"),
    column("details.fresh_hours", "Stale after"),
    data_table.actions_column("Changes", width: 180),
  ]
  live table = data_table.table(@listed, place => place.id, @columns, default_sort: "details.name")
  var is_adding = false
  var edited_id: Text? = none

  <title>"Places"</title>
  <header>
    <hgroup>
      <h1>"Places"</h1><p>"The bridges, roads and crossings that the team reports on."</p>
    </hgroup>
    <button class="primary" on.click={@is_adding = true}>
      <Icon name={icons.plus}/>"Add a place"
    </button>
  </header>
  <data_table.Search table={@table} label="Find a place"/>
  <data_table.Table table={@table} label="Listed places" empty="No places are listed yet.">
    view cell(place, field) {
      match field {
        "details.name" => {
          <a href="/board/{place.id}">{place.details.name}</a>
          if place.is_archived { " " <span class="badge">"Archived"</span> }
        }
        "actions" => <PlaceButtons place={place} on.edit={@edited_id = place.id}/>
        "details.kind" => "{place.details.kind.label}"
        "details.fresh_hours" => "{place.details.fresh_hours.with_noun("hour", "hours")}"
        else => "{@table.cell_text(place, field)}"
      }
    }
  </data_table.Table>
  <data_table.Footer table={@table}/>
  if @listed.first_where(it => it.id == @edited_id) is some(place) {
    <EditPlaceDialog place={place} on.close={@edited_id = none}/>
  }
  if @is_adding { <NewPlaceDialog on.close={@is_adding = false}/> }
}

view PlaceButtons(place: ListedPlace, on.edit) {
  live decision = calls.deciding_on(place)
  live verb = if place.is_archived { "Restore" } else { "Archive" }

  <button class="ghost small" aria-label="Edit {place.details.name}" on.click={on.edit()}>
    "Edit"
  </button>
  <button
    class="ghost small"
    aria-label="{@verb} {place.details.name}"
    on.click={await Server.places.set_archived(@decision.seen, not place.is_archived)}
  >
    {@verb}
  </button>
}
