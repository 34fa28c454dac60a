// A worker's own reports, and the corrections that they owe to whoever they've told.
import calls
import server/backend { Tx, User }
import ../share/terms { Condition }
import ./access
import ./rows { Basis }
import ./state { State }
import ./tracing
import ./trail { Mark }

pub data OwnReport {
  place_id: Text,
  place_name: Text,
  number: Int,
  posted_at: Moment,
  basis: Basis,
  condition: Condition,
  linked_to: Int?,
  mark: Mark?,
}

export query list(user: User, db: State) -> List<OwnReport> { newest_first(db, user) }

// Gives those that rest on something that someone has taken back, until the worker has said that
// they've passed that on.
export query corrections(user: User, db: State) -> List<OwnReport> {
  newest_first(db, user).filter(own => {
    own.mark is some(mark)
      and mark.number != own.number
      and not access.has_corrected(db, user, own.place_id, own.number)
  })
}

export mutation confirm_correction(
  user: User,
  edit db: State,
  edit tx: Tx,
  place_id: Text,
  number: Int,
) {
  access.check_own_report(db, user, place_id, number)

  // Otherwise a late press, after an unlink, would hide a correction that's still to come.
  if not tracing.retraction_marks(access.reports(db, user, place_id)).has(number) {
    fail calls.invalid("That report doesn't need correcting now.")
  }

  db.corrected.put((user.id, place_id, number), tx.now)
}

fn newest_first(db: State, user: User) -> List<OwnReport> {
  found = access.places_reported_on(db, user).flat_map(place_id => at_place(db, user, place_id))
  found.sorted_by(own => own.posted_at).reversed()
}

fn at_place(db: State, user: User, place_id: Str) -> List<OwnReport> {
  (place, reports) = (access.place(db, user, place_id), access.reports(db, user, place_id))
  marks = tracing.retraction_marks(reports)
  var found = List<OwnReport>()
  for number, report in reports {
    if not access.is_author(user, report) { continue }
    found.push(OwnReport {
      place_id,
      place_name: place.details.name,
      number,
      posted_at: report.posted_at,
      basis: report.basis,
      condition: report.condition,
      linked_to: report.linked_to,
      mark: marks.get(number).map(cause => trail.mark(db, reports, cause)),
    })
  }

  found
}
