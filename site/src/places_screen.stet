// The coordinators' list of places.
import icons { Icon }
import extra/data_table { column }
import ../../src/places
import ./layout { Shell }
import ./place_forms { NewPlaceDialog }

view PlacesScreen() at "/" in Shell {
  live listed = await Server.places.list()
  live columns = [
    column("details.name", "Place", cell_class: "wrap"),
    column("details.area", "Where", cell_class: "wrap"),
    column("details.kind", "Type"),
    column("details.fresh_hours", "Stale after"),
  ]
  live table = data_table.table(@listed, place => place.id, @columns, default_sort: "details.name")
  var is_adding = false

  <title>"Places"</title>
  <header>
    <hgroup>
      <h1>"Places"</h1><p>"The bridges, roads and crossings that the team reports on."</p>
    </hgroup>
    <button class="primary" on.click={@is_adding = true}>
      <Icon name={icons.plus}/>"Add a place"
    </button>
  </header>
  <data_table.Search table={@table} label="Find a place"/>
  <data_table.Table table={@table} label="Listed places" empty="No places are listed yet.">
    view cell(place, field) {
      match field {
        "details.kind" => "{place.details.kind.label}"
        "details.fresh_hours" => "{place.details.fresh_hours.with_noun("hour", "hours")}"
        else => "{@table.cell_text(place, field)}"
      }
    }
  </data_table.Table>
  <data_table.Footer table={@table}/>
  if @is_adding { <NewPlaceDialog on.close={@is_adding = false}/> }
}
