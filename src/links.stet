// Linking a report to the one that it turns out to have come from. It then counts as a retelling.
import calls { Seen }
import server/backend { Tx, User }
import ./access
import ./account
import ./descent
import ./evidence
import ./rows { LinkChange, Note, Reports }
import ./state { State }
import ./tracing { Grapevine }
import ./verdict

// One line of a place's record of links. `source` is none for an unlink.
pub data LinkRecord { number: Int, source: Int?, coordinator: Text, at: Moment, reason: Text }

// Returns the numbers of the reports that this one could be linked to.
export query possible_sources(user: User, db: State, place_id: Text, number: Int) -> List<Int> {
  reports = access.reports_to_link(db, user, place_id, [number])
  posted_by = first_posted(reports, number)
  reports.keys().filter(source => objection(reports, number, source, posted_by) is none)
}

export mutation link(
  user: User,
  edit db: State,
  edit tx: Tx,
  place_id: Text,
  number: Int,
  source: Int,
  reason: Note,
) {
  // A repeat that couldn't be linked would go on counting as a witness.
  claim if access.is_coordinator(user)
      and descent.is_possible_link(old db, place_id, number, source) {
    succeeds
  }

  claim if succeeds { descent.source_of(db, place_id, number) == source }
  claim if succeeds { descent.is_sound_link(db, place_id, number, source) }

  // It never adds to the sum of current and overtaken witnesses, or makes "Last seen" newer.
  claim if succeeds {
    evidence.is_no_surer(db.reports_at(place_id), (old db).reports_at(place_id))
  }

  reports = access.reports_to_link(db, user, place_id, [number, source])
  posted_by = first_posted(reports, number)
  spec tellers = tracing.lineage(reports, source)
  spec spread = Grapevine(reports).spread_from(number)
  if objection(reports, number, source, posted_by) is some(why) {
    proof descent.lineage_is_exact(db, place_id, tellers)
    proof descent.spread_adds_none(db, place_id, reports, number, spread)
    prove not descent.is_possible_link(db, place_id, number, source)
    fail calls.invalid(why)
  }

  set_link(edit db, tx, place_id, number, source, reason)

  // The link changes neither its source's tellers nor its report's listeners.
  prove db.reports.count_in(:under(place_id)) == (old db).reports.count_in(:under(place_id))
  proof descent.link_is_sound(db, place_id, number, tellers, spread, posted_by)
  proof verdict.fewer_sightings_are_no_surer(db.reports_at(place_id), (old db).reports_at(place_id))
}

export mutation unlink(
  user: User,
  edit db: State,
  edit tx: Tx,
  place_id: Text,
  seen: Seen<LinkRecord>,
) {
  claim if succeeds {
    descent.report_at(db, place_id, seen.value.number) is some(report) and report.linked_to is none
  }

  number = seen.value.number
  reports = access.reports_to_link(db, user, place_id, [number])
  if reports[number].linked_to is none { fail calls.invalid("That report isn't linked any more.") }
  latest = history(db, user, place_id).last_where(it => it.number == number)
    else panic("every link is recorded")
  seen.check_unchanged(latest)
  set_link(edit db, tx, place_id, number, none, "")
}

// Gives the oldest first.
pub fn history(db: State, user: User, place_id: Str) -> List<LinkRecord> {
  access.link_changes(db, user, place_id).map(change => LinkRecord {
    number: change.number,
    source: change.source,
    coordinator: account.name_of(db, change.coordinator_id),
    at: change.at,
    reason: change.reason,
  })
}

// Returns when the first was posted, of this report and those that would move with it. The time
// that a repeat gives for its sighting is only a guess, so that's no help.
fn first_posted(reports: Reports, number: Int) -> Moment {
  claim every telling in Grapevine(reports).spread_from(number) {
    reports.get(telling.number) is some(report) and result <= report.posted_at
  }

  claim any telling in Grapevine(reports).spread_from(number) {
    reports.get(telling.number)?.posted_at == result
  }

  spread = Grapevine(reports).spread_from(number)
  spread.map(telling => reports[telling.number].posted_at).min()
    else panic("it has the report itself")
}

// Returns why `number` can't have come from `source`, or none if it can.
fn objection(reports: Reports, number: Int, source: Int, posted_by: Moment) -> Literal? {
  report = reports[number]
  if report.source() is not none { return "That report has already been traced to a source." }
  if reports[source].condition != report.condition {
    return "Those reports say different things, so one isn't a retelling of the other."
  }

  lineage = tracing.lineage(reports, source)
  if lineage.has(number) { return "That would make a report its own source." }
  if lineage.any(teller => reports[teller].basis is :saw(at) and at > posted_by) {
    return "A report can't have come from something that was seen after it was posted."
  }

  none
}

fn set_link(edit db: State, tx: Tx, place_id: Text, number: Int, source: Int?, reason: Note) {
  _ = db.reports.update((place_id, number), report => { report.linked_to = source })
  change = LinkChange { number, source, coordinator_id: tx.user_id, at: tx.now, reason }
  db.link_changes.insert((place_id, db.link_changes.count_under(place_id) + 1), change)
}
