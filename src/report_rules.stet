// How reports may change. `State.rules` tests each of these, whichever mutation made the change.
import server/saved_state { Tx }
import ./descent
import ./quota
import ./roles
import ./rows { Report }
import ./state { State }
import ./tracing { Grapevine }

pub fn are_posted_honestly(before: State, after: State, tx: Tx) -> Bool {
  after.reports.all_changes(before.reports, (key, old_report, new_report) => {
    if old_report is not none { return true }
    report = new_report else return true
    report.author_id == tx.user_id
      and report.posted_at == tx.now
      and after.places.get(key.0)?.is_archived == false
  })
}

// Someone whom an earlier release let post more can still retract, and be linked.
pub fn are_within_quota(before: State, after: State, tx: Tx) -> Bool {
  after.reports.all_changes(before.reports, (_, old_report, new_report) => {
    if old_report is not none { return true }
    report = new_report else return true
    quota.posted_after(after.reports, report.author_id, tx.now - 24h).size <= 1000
  })
}

pub fn are_seen_already(before: State, after: State, tx: Tx) -> Bool {
  after.reports.all_new_values(
    before.reports,
    report => report.basis,
    basis => not (basis is :saw(at) and at > tx.now),
  )
}

pub fn stay_as_posted(before: State, after: State) -> Bool {
  after.reports.all_changes(before.reports, (_, old_report, new_report) => {
    posted = old_report else return true
    report = new_report else return false
    report == Report { ..posted, linked_to: report.linked_to, retraction: report.retraction }
  })
}

pub fn are_retracted_by_author(before: State, after: State, tx: Tx) -> Bool {
  after.reports.all_changes(before.reports, (_, old_report, new_report) => {
    old_report?.retraction == new_report?.retraction
      or (old_report?.retraction is none and old_report?.author_id == tx.user_id)
  })
}

pub fn agree_with_sources(before: State, after: State) -> Bool {
  after.reports.all_changes(before.reports, (key, old_report, new_report) => {
    report = new_report else return true
    source = report.source() else return true
    old_report?.source() == source
      or before.reports.get((key.0, source))?.condition == report.condition
  })
}

pub fn retell_someone_else(before: State, after: State) -> Bool {
  after.reports.all_changes(before.reports, (key, old_report, new_report) => {
    report = new_report else return true
    :retold(source) = report.basis else return true
    if report.linked_to is some(link) and old_report?.linked_to != link { return false }
    old_report is not none or before.reports.get((key.0, source))?.author_id != report.author_id
  })
}

pub fn are_linked_on_record(before: State, after: State, tx: Tx) -> Bool {
  after.reports.all_changes(before.reports, (key, old_report, new_report) => {
    source = new_report?.linked_to
    if source == old_report?.linked_to { return true }
    next = before.link_changes.count_under(key.0) + 1
    change = after.link_changes.get((key.0, next)) else return false
    tx.role >= roles.rank(:coordinator)
      and change.coordinator_id == tx.user_id
      and change.number == key.1
      and change.source == source
  })
}

// Each new line of the record is the next one at its place, and says what this change did.
pub fn are_linked_as_recorded(before: State, after: State, tx: Tx) -> Bool {
  after.link_changes.all_changes(before.link_changes, (key, old_line, new_line) => {
    if old_line is not none { return true }
    line = new_line else return true
    key.1 == before.link_changes.count_under(key.0) + 1
      and line.coordinator_id == tx.user_id
      and line.at == tx.now
      and before.reports.get((key.0, line.number))?.linked_to != line.source
      and after.reports.get((key.0, line.number))?.linked_to == line.source
  })
}

pub fn leave_record_fixed(before: State, after: State) -> Bool {
  after.link_changes.all_old_rows(before.link_changes, _ => false)
}

// A retelling's source is older than it is, so only a link could close a circle.
pub fn form_no_circle(before: State, after: State) -> Bool {
  after.reports.all_changes(before.reports, (key, old_report, new_report) => {
    source = new_report?.linked_to else return true
    old_report?.linked_to == source or has_origin(after, key.0, key.1)
  })
}

// A walk back through a report's sources that takes more steps than there are reports is a circle.
fn has_origin(db: State, place_id: Text, number: Int) -> Bool {
  spec limit = db.reports.count_in(:under(place_id)) + 1
  claim result == (descent.teller_at(db, place_id, number, limit) is none)

  var teller = number
  for steps in 0..db.reports.count_under(place_id) + 1 {
    invariant descent.teller_at(db, place_id, teller, limit - steps)
      == descent.teller_at(db, place_id, number, limit)

    teller = db.reports.get((place_id, teller))?.source() else return true
  }

  false
}

pub fn follow_their_sightings(before: State, after: State) -> Bool {
  after.reports.all_changes(before.reports, (key, old_report, new_report) => {
    source = new_report?.linked_to else return true
    old_report?.linked_to == source or is_in_order(after, key.0, key.1, source)
  })
}

fn is_in_order(db: State, place_id: Text, number: Int, source: Int) -> Bool {
  claim result == descent.is_in_order(db, place_id, number, source)

  reports = db.reports_at(place_id)
  (tellers, spread) = (tracing.lineage(reports, source), Grapevine(reports).spread_from(number))
  proof descent.lineage_is_exact(db, place_id, tellers)
  proof descent.spread_misses_none(db, place_id, number, spread)
  proof descent.spread_adds_none(db, place_id, reports, number, spread)

  posted_by = spread.map(telling => reports[telling.number].posted_at).min() else never
  prove every telling in spread {
    reports.get(telling.number) is some(report) and posted_by <= report.posted_at
  }

  prove every listener: Int {
    if descent.comes_from(db, place_id, listener, number) {
      descent.report_at(db, place_id, listener) is some(report) and posted_by <= report.posted_at
    }
  }

  not tellers.any(teller => reports[teller].basis is :saw(at) and at > posted_by)
}
