// Taking back a report. Only that report is changed. Those that rest on it get their marks as
// they're read (tracing.stet), so one that's posted at the same moment can't be missed.
import calls
import server/backend { Tx, User }
import ./access
import ./descent
import ./rows { Note, Retraction }
import ./state { State }

export mutation retract(
  user: User,
  edit db: State,
  edit tx: Tx,
  place_id: Text,
  number: Int,
  reason: Note,
) {
  // Nothing stops an author from retracting, not even a link or an archived place.
  claim succeeds
    == (descent.report_at(old db, place_id, number) is some(posted)
      and posted.author_id == user.id
      and posted.retraction is none)
  claim if succeeds { descent.is_retracted(db, place_id, number) }

  var report = access.report_to_retract(db, user, place_id, number)
  if report.retraction is not none { fail calls.invalid("You've already taken that back.") }
  report.retraction = Retraction { at: tx.now, reason }
  db.reports.put((place_id, number), report)
}
