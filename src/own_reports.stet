// A worker's own reports, and what has become of each.
part correction_notices

import json { Json }
import server/backend { User }
import ../share/terms { Condition }
import ./access
import ./dossier { Mark }
import ./rows { Basis }
import ./state { State }
import ./tracing

pub data OwnReport {
  place_id: Text,
  place_name: Text,
  number: Int,
  posted_at: Moment,
  basis: Basis,
  condition: Condition,
  linked_to: Int?,
  mark: Mark?,

  // This is never sent. Tabs that are already open expect its name, and are refused without it.
  retired: Bool? = none,
}

pub OwnReport is Json { retired as "witness" }

export query list(user: User, db: State) -> List<OwnReport> {
  found = access.places_reported_on(db, user).flat_map(id => posted_at_place(db, user, id))
  found.sorted_by(own => own.posted_at).reversed()
}

fn posted_at_place(db: State, user: User, place_id: Text) -> List<OwnReport> {
  here = dossier.of_place(db, user, place_id)
  marks = tracing.retraction_marks(here.reports)
  own = here.reports.keys().filter(number => access.is_author(user, here.reports[number]))
  own.map(number => {
    report = here.reports[number]
    OwnReport {
      place_id,
      place_name: here.place.details.name,
      number,
      posted_at: report.posted_at,
      basis: report.basis,
      condition: report.condition,
      linked_to: report.linked_to,
      mark: marks.get(number).map(cause => here.mark(db, cause)),
    }
  })
}
