// The board, which has a line for each place.
import fields
import server/backend { Now, User }
import ../share/terms { Condition, Status }
import ./access
import ./contact
import ./descent
import ./evidence
import ./overtaking
import ./places { ListedPlace }
import ./rows { Reports }
import ./state { State }
import ./verdict { Sighting, Verdict }

pub data Summary {
  status: Status,
  last_seen_as: Condition?,
  last_seen_at: Moment?,
  opposite_seen_at: Moment?,  // Only a Confirmed or Single-source place has this.
  saw_passable: Int,  // These three count only the witnesses who aren't stale, and each just once.
  saw_blocked: Int,
  overtaken_count: Int,
  report_count: Int,
  rumor_count: Int,
  warning_rumor_count: Int,  // Those of the rumors that say "Not passable".
}

pub data BoardRow { place: ListedPlace, summary: Summary }

pub BoardRow is fields.Fields

pub data Board { rows: List<BoardRow>, as_of: Moment }

export query dated(user: User, db: State, now: Now) -> Board {
  claim succeeds and every row in result.rows {
    is_true_row(db, now, row.place, row.summary) and not row.place.is_archived
  }

  claim succeeds and every id: Text {
    if db.places.row(id)?.is_archived == false {
      any row in result.rows { row.place.id == id }
    }
  }

  var listed = List<BoardRow>()
  for (id, place) in access.places(db, user) {
    if place.is_archived { continue }
    reports = access.reports(db, user, id)
    summary = summarize(reports, verdict.assess(reports, place.stale_before(now)))
    listed.push(BoardRow { place: places.listed(id, place), summary })
  }

  Board { rows: listed, as_of: contact.as_of(now) }
}

// Only old tabs call this, if they were opened before the board had its time.
export query list(user: User, db: State, now: Now) -> List<BoardRow> {
  claim succeeds and identical(result, dated(user, db, now).rows)

  dated(user, db, now).rows
}

// The summary is of this place's own reports, and goes by its own hours.
pub spec fn is_true_row(db: State, now: Moment, listed: ListedPlace, summary: Summary) -> Bool {
  place = db.places.row(listed.id) else return false
  listed.details == place.details
    and listed.is_archived == place.is_archived
    and any reports: Reports {
      descent.are_saved_at(db, listed.id, reports)
        and evidence.sums_up(summary, reports, evidence.cutoff(place, now))
    }
}

pub fn summarize(reports: Reports, assessed: Verdict) -> Summary {
  proved require assessed.is_on(reports)
  claim evidence.sums_up(result, reports, assessed.stale_before)

  sightings = assessed.newest_first()
  proof verdict.newest_is_last_seen(assessed, reports, sightings.first())
  proof verdict.newest_counts_if_any_does(assessed, reports, sightings.first())
  proof verdict.counts_each_witness_once(assessed, reports, :passable)
  proof verdict.counts_each_witness_once(assessed, reports, :blocked)
  proof verdict.counts_each_overtaken_once(assessed, reports)

  Summary {
    status: assessed.status,
    last_seen_as: sightings.first()?.condition,
    last_seen_at: sightings.first()?.seen_at,
    opposite_seen_at: opposite_seen_at(reports, assessed, sightings.first()),
    saw_passable: assessed.witness_count(:passable),
    saw_blocked: assessed.witness_count(:blocked),
    overtaken_count: assessed.overtaken_count(),
    report_count: reports.size,
    rumor_count: reports.count((_, report) => report.is_rumor_since(assessed.stale_before)),
    warning_rumor_count: reports.count((_, report) => {
      report.is_rumor_since(assessed.stale_before) and report.condition is :blocked
    }),
  }
}

fn opposite_seen_at(reports: Reports, assessed: Verdict, newest: Sighting?) -> Moment? {
  if assessed.status is not (:confirmed | :single_source) { return none }
  last = try newest
  overtaking.last_look(reports, (report, at) => {
    report.condition != last.condition and assessed.stale_before <= at < last.seen_at
  })?.seen_at
}
