// The board, which has a line for each place.
import fields
import server/backend { Now, User }
import ../share/terms { Condition, Status }
import ./access
import ./places { ListedPlace }
import ./rows { Reports }
import ./state { State }
import ./verdict { Verdict }

pub data Summary {
  status: Status,
  last_seen_as: Condition?,
  last_seen_at: Moment?,
  saw_passable: Int,  // These two count only the witnesses who aren't stale.
  saw_blocked: Int,
  report_count: Int,
  rumor_count: Int,
}

pub data BoardRow { place: ListedPlace, summary: Summary }

pub BoardRow is fields.Fields

export query list(user: User, db: State, now: Now) -> List<BoardRow> {
  var board = List<BoardRow>()
  for (id, place) in access.places(db, user) {
    if place.is_archived { continue }
    reports = access.reports(db, user, id)
    summary = summarize(reports, verdict.assess(reports, place.stale_before(now)))
    board.push(BoardRow { place: places.listed(id, place), summary })
  }

  board
}

pub fn summarize(reports: Reports, assessed: Verdict) -> Summary {
  sightings = assessed.newest_first()
  current = sightings.filter(it => assessed.is_current(it))
  Summary {
    status: assessed.status,
    last_seen_as: sightings.first()?.condition,
    last_seen_at: sightings.first()?.seen_at,
    saw_passable: current.count(it => it.condition is :passable),
    saw_blocked: current.count(it => it.condition is :blocked),
    report_count: reports.size,
    rumor_count: reports.count((_, report) => report.is_rumor_since(assessed.stale_before)),
  }
}
