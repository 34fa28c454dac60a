// A worker's own reports, and the corrections that they owe to whoever they've told.
import calls
import server/backend { Tx, User }
import ../share/terms { Condition }
import ./access
import ./rows { Basis, Correction }
import ./state { State }
import ./tracing
import ./trail { Mark }

// Someone whose sighting begins a story, and who hasn't retracted it.
pub data Witness { name: Text, seen_at: Moment }

pub data OwnReport {
  place_id: Text,
  place_name: Text,
  number: Int,
  posted_at: Moment,
  basis: Basis,
  condition: Condition,
  linked_to: Int?,
  mark: Mark?,
  witness: Witness? = none,  // Only a notice has this, and it then asks for no correction.
}

export query list(user: User, db: State) -> List<OwnReport> { newest_first(db, user, :everything) }

// Gives those that rest on something that has been taken back, until the worker has said that
// they've passed that on. Each is marked with the nearest retraction that they haven't.
export query corrections(user: User, db: State) -> List<OwnReport> {
  newest_first(db, user, :to_correct)
}

// `cause` is the retracted report that the worker was shown. They're still asked about any other.
export mutation confirm_correction(
  user: User,
  edit db: State,
  edit tx: Tx,
  place_id: Text,
  number: Int,
  cause: Int,
) {
  access.check_own_report(db, user, place_id, number)
  reports = access.reports(db, user, place_id)
  tellers = tracing.lineage(reports, number)
  if not tellers[1..].has(cause) or reports[cause].retraction is none {
    fail calls.invalid("That report doesn't need that correction now.")
  }

  var causes = passed_on(access.correction(db, user, place_id, number))
  causes.add(cause)
  db.corrected.put((user.id, place_id, number), Correction { at: tx.now, causes })
}

fn passed_on(correction: Correction?) -> Set<Int> { correction?.causes else Set<Int>() }

type Listing = everything | to_correct

fn newest_first(db: State, user: User, listing: Listing) -> List<OwnReport> {
  found = access.places_reported_on(db, user).flat_map(id => at_place(db, user, id, listing))
  found.sorted_by(own => own.posted_at).reversed()
}

fn at_place(db: State, user: User, place_id: Str, listing: Listing) -> List<OwnReport> {
  (place, reports) = (access.place(db, user, place_id), access.reports(db, user, place_id))
  marks = tracing.retraction_marks(reports)
  var found = List<OwnReport>()
  for number, report in reports {
    if not access.is_author(user, report) { continue }
    cause: Int? = match listing {
      :everything => marks.get(number)
      :to_correct => {
        done = passed_on(access.correction(db, user, place_id, number))
        tracing.retraction_behind(reports, marks, number, done) else continue
      }
    }

    found.push(OwnReport {
      place_id,
      place_name: place.details.name,
      number,
      posted_at: report.posted_at,
      basis: report.basis,
      condition: report.condition,
      linked_to: report.linked_to,
      mark: cause.map(it => trail.mark(db, reports, it)),
    })
  }

  found
}
