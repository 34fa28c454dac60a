// Tells a witness when someone else's link has stopped their sighting from counting. The notices
// are worked out from the record of links, and only their dismissals are saved.
import server/backend { Tx, User }
import ./access
import ./account
import ./rows { LinkChange, Report }
import ./state { State }

// `line` is the link's position in its place's record, so a later link has another.
pub data LinkNotice {
  place_id: Text,
  place_name: Text,
  line: Int,
  number: Int,
  coordinator: Text,
  reason: Text,
  source_author: Text,
}

export query list(user: User, db: State) -> List<LinkNotice> {
  access.places_reported_on(db, user).flat_map(id => at_place(db, user, id))
}

// This is accepted even if the link has been undone since it was shown.
export mutation dismiss(user: User, edit db: State, edit tx: Tx, place_id: Text, line: Int) {
  claim db.dismissed_links.differs_only_at((old db).dismissed_links, (user.id, place_id, line))
  claim identical(db.corrected.contents(), (old db).corrected.contents())
  claim identical(db.told_of_change.contents(), (old db).told_of_change.contents())
  claim identical(db.told_of_undone.contents(), (old db).told_of_undone.contents())

  access.check_own_link(db, user, place_id, line)
  db.dismissed_links.put((user.id, place_id, line), tx.now)
}

fn at_place(db: State, user: User, place_id: Text) -> List<LinkNotice> {
  record = access.link_changes(db, user, place_id)
  var latest = Map<Int, Int>()  // by report
  for i, change in record { latest[change.number] = i }

  var found = List<LinkNotice>()
  for i, change in record {
    (line, source) = (i + 1, change.source else continue)
    if latest[change.number] != i or access.has_dismissed_link(db, user, place_id, line) {
      continue
    }

    report = access.report(db, user, place_id, change.number)
    if not access.is_author(user, report) or not silences(change, report) { continue }
    found.push(LinkNotice {
      place_id,
      place_name: access.place(db, user, place_id).details.name,
      line,
      number: change.number,
      coordinator: account.name_of(db, change.coordinator_id),
      reason: change.reason,
      source_author: account.name_of(db, access.report(db, user, place_id, source).author_id),
    })
  }

  found
}

// A retraction that follows the link doesn't end its notice.
fn silences(link: LinkChange, report: Report) -> Bool {
  was_retracted = report.retraction is some(retraction) and retraction.at < link.at
  report.basis is :saw(_) and not was_retracted and link.coordinator_id != report.author_id
}
