// The coordinators' list of rumors that are still to be traced.
import server/backend { Now, User }
import ../share/terms { Condition }
import ./access
import ./account
import ./state { State }

pub data Rumor {
  place_id: Text,
  place_name: Text,
  number: Int,
  author: Text,
  posted_at: Moment,
  condition: Condition,
  note: Text,
  lead: Text?,
}

// Gives the newest first.
export query untraced(user: User, db: State, now: Now) -> List<Rumor> {
  access.check_coordinator(user)
  var found = List<Rumor>()
  for (place_id, place) in access.places(db, user) {
    if place.is_archived { continue }
    for number, report in access.reports(db, user, place_id) {
      if not report.is_rumor_since(place.stale_before(now)) { continue }
      found.push(Rumor {
        place_id,
        place_name: place.details.name,
        number,
        author: account.name_of(db, report.author_id),
        posted_at: report.posted_at,
        condition: report.condition,
        note: report.note,
        lead: access.lead(db, user, place_id, number),
      })
    }
  }

  found.sorted_by(rumor => rumor.posted_at).reversed()
}
