// Tells a witness when someone else's link has stopped their sighting from counting.
import server/backend { User }
import ./state { State }

// `line` is the link's position in its place's record, so a later link has another.
pub data LinkNotice {
  place_id: Text,
  place_name: Text,
  line: Int,
  number: Int,
  coordinator: Text,
  reason: Text,
  source_author: Text,
}

export query list(_user: User, _db: State) -> List<LinkNotice> { [] }
