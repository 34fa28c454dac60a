// The list of places, which coordinators keep.
import calls { Edit, Seen }
import fields
import server/backend { Tx, User }
import ./access
import ./naming { name_key }
import ./rows { Place, PlaceDetails }
import ./state { State }

pub data ListedPlace { key id: Text, details: PlaceDetails, is_archived: Bool }

pub ListedPlace is fields.Fields

pub fn listed(id: Str, place: Place) -> ListedPlace {
  ListedPlace { id, details: place.details, is_archived: place.is_archived }
}

export query list(user: User, db: State) -> List<ListedPlace> {
  access.check_coordinator(user)
  access.places(db, user).map(((id, place)) => listed(id, place))
}

export mutation add(user: User, edit db: State, edit tx: Tx, details: PlaceDetails) -> Text {
  access.check_coordinator(user)
  id = tx.new_id()
  check_name_is_free(db, user, id, details.name)
  db.places.insert(id, Place { details })
  id
}

export mutation update(
  user: User,
  edit db: State,
  id: Text,
  change: Edit<PlaceDetails>,
) -> PlaceDetails {
  place = access.place_to_manage(db, user, id)
  details = change.over(place.details)

  // An earlier release may have let this name in, and that mustn't stop a change of hours.
  if details.name != place.details.name { check_name_is_free(db, user, id, details.name) }
  db.places.put(id, Place { ..place, details })
  details
}

// An archived place leaves the board and takes no new reports, but keeps the ones that it has.
export mutation set_archived(
  user: User,
  edit db: State,
  seen: Seen<ListedPlace>,
  is_archived: Bool,
) {
  id = seen.value.id
  place = access.place_to_manage(db, user, id)
  seen.check_unchanged(listed(id, place))
  db.places.put(id, Place { ..place, is_archived })
}

// If one bridge were listed twice, its witnesses would be split, and a dispute could go unseen.
fn check_name_is_free(db: State, user: User, id: Str, name: Str) {
  wanted = name_key(name)
  for (other_id, other) in access.places(db, user) {
    if other_id != id and name_key(other.details.name) == wanted {
      fail calls.invalid("There's already a place with that name.", field: "name")
    }
  }
}
