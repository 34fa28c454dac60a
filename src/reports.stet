// Posting reports. Each mutation returns the new report's number at its place.
import calls
import server/backend { Tx, User }
import server/private_rows { Private }
import ../share/terms { Condition }
import ./access
import ./descent { report_at }
import ./quota
import ./rows { Basis, Lead, Note, Report }
import ./state { State }
import ./tracing

// A phone's clock may run a little fast, and "just now" shouldn't be refused for that.
const clock_slack = 5m

// Anything older is far likelier to be a mistyped date than news.
const max_age_days = 30

export mutation post_sighting(
  user: User,
  edit db: State,
  edit tx: Tx,
  place_id: Text,
  condition: Condition,
  seen_at: Moment,
  note: Note,
) -> Int {
  // It's never saved as newer than it was said to be, and is older only if that's in the future.
  claim if succeeds {
    added(old db, db, place_id, result) is some(report)
      and report.condition == condition
      and report.basis is :saw(at)
      and at <= seen_at
      and (at == seen_at or at == tx.now)
  }

  access.check_takes_reports(db, user, place_id)
  if seen_at > tx.now + clock_slack {
    fail calls.invalid(
      "That time hasn't come yet. Check it, and your device's clock.",
      field: "seen_at",
    )
  }

  if seen_at < tx.now - 24h * max_age_days {
    fail calls.invalid("That's over {max_age_days} days ago. Check the date.", field: "seen_at")
  }

  post(edit db, tx, place_id, :saw(min(seen_at, tx.now)), condition, note)
}

// `has_witness` says that its story begins with a sighting that isn't retracted.
pub data Retelling { number: Int, rests_on_retraction: Bool, has_witness: Bool }

// A retelling takes no time and no condition, so it can't be newer than its source, or garble it.
// It's saved even if its source has been taken back, since it shows who needs correcting.
export mutation retell(
  user: User,
  edit db: State,
  edit tx: Tx,
  place_id: Text,
  source: Int,
  note: Note,
) -> Retelling {
  claim if succeeds {
    added(old db, db, place_id, result.number)?.basis == Basis.retold(source)
  }

  access.check_takes_reports(db, user, place_id)
  told = access.report_to_retell(db, user, place_id, source)
  number = post(edit db, tx, place_id, :retold(source), told.condition, note)
  reports = access.reports(db, user, place_id)
  tellers = tracing.lineage(reports, number)
  Retelling {
    number,
    rests_on_retraction: tellers.any(it => reports[it].retraction is not none),
    has_witness: tellers.any(it => reports[it].witnessed_at() is not none),
  }
}

// For what was heard from someone whose report isn't on the board.
export mutation post_hearsay(
  user: User,
  edit db: State,
  edit tx: Tx,
  place_id: Text,
  condition: Condition,
  note: Note,
  lead: Note,
) -> Int {
  claim if succeeds {
    added(old db, db, place_id, result) is some(report)
      and report.condition == condition
      and report.basis is :heard
  }

  access.check_takes_reports(db, user, place_id)
  number = post(edit db, tx, place_id, :heard, condition, note)
  if not lead.is_blank() {
    db.leads.insert((place_id, number), Private(user.id, Lead { contact: lead }))
  }

  number
}

fn post(
  edit db: State,
  tx: Tx,
  place_id: Text,
  basis: Basis,
  condition: Condition,
  note: Note,
) -> Int {
  quota.check_room(db.reports, tx.user_id, tx.now)
  number = db.reports.count_under(place_id) + 1
  report = Report { author_id: tx.user_id, posted_at: tx.now, basis, condition, note }
  db.reports.insert((place_id, number), report)
  proof quota.one_more_at_most(
    (old db).reports,
    db.reports,
    (place_id, number),
    tx.user_id,
    tx.now - 24h,
  )
  number
}

// Returns the report with this number, if it's new and no other at its place has changed.
spec fn added(before: State, after: State, place_id: Text, number: Int) -> Report? {
  keeps_others = every other: Int {
    other == number or report_at(after, place_id, other) == report_at(before, place_id, other)
  }

  if not keeps_others or report_at(before, place_id, number) is not none { return none }
  report_at(after, place_id, number)
}
