// Tells a worker that something they've passed on has been taken back. The notices are worked out
// as they're read, and only the answers to them are saved.
//
// It's a part of own_reports only because a call's address comes from its module, and tabs that are
// already open use that one.
part of own_reports

import calls
import server/backend { Tx }
import ./answers { ReportKey }
import ./descent
import ./evidence
import ./rows { Correction }

// Someone whose sighting begins a story, and who hasn't retracted it.
pub data Witness { name: Text, seen_at: Moment }

// It's about one of the worker's reports, and has that as it was posted.
pub data CorrectionNotice {
  place_id: Text,
  place_name: Text,
  number: Int,
  posted_at: Moment,
  basis: Basis,
  condition: Condition,
  linked_to: Int?,
  cause: Mark,        // The nearest retraction behind it that they haven't answered.
  witness: Witness?,  // If there is one, they're asked for no correction.
}

// This is the name that open tabs know it by.
pub CorrectionNotice is Json { cause as "mark" }

// Gives the newest first.
export query corrections(user: User, db: State) -> List<CorrectionNotice> {
  claim if succeeds {
    every notice in result { has_true_witness(db, notice) }
  }

  found = access.places_reported_on(db, user).flat_map(id => owed_at_place(db, user, id))
  found.sorted_by(notice => notice.posted_at).reversed()
}

fn owed_at_place(db: State, user: User, place_id: Text) -> List<CorrectionNotice> {
  claim if succeeds {
    every notice in result { has_true_witness(db, notice) }
  }

  here = dossier.of_place(db, user, place_id)
  reports = here.reports
  marks = tracing.retraction_marks(reports)
  marked = reports.keys().filter(it => marks.has(it) and access.is_author(user, reports[it]))
  if marked.is_empty() { return [] }

  origins = tracing.origin_of_each(db, here)
  marked.filter_map(number => {
    (report, origin) = (reports[number], origins[number])
    done = answered(access.correction(db, user, place_id, number), origin, reports[origin].basis)
    cause = try tracing.retraction_behind(reports, marks, number, done)
    CorrectionNotice {
      place_id,
      place_name: here.place.details.name,
      number,
      posted_at: report.posted_at,
      basis: report.basis,
      condition: report.condition,
      linked_to: report.linked_to,
      cause: here.mark(db, cause),
      witness: reports[origin].witnessed_at()
        .map(seen_at => Witness { name: here.author_name(db, origin), seen_at }),
    }
  })
}

// "I've told them". `cause` is the retracted report that the worker was shown. They're still asked
// about any other.
export mutation confirm_correction(
  user: User,
  edit db: State,
  edit tx: Tx,
  place_id: Text,
  number: Int,
  cause: Int,
) {
  claim answers_only(old db, db, (user.id, place_id, number))

  var answer = answer_so_far(db, user, tx, place_id, number, cause)
  answer.causes = including(answer.causes, cause)
  db.corrected.put((user.id, place_id, number), answer)
}

// "Got it". This is kept apart, since the worker hasn't told anyone.
export mutation note_withdrawal(
  user: User,
  edit db: State,
  edit tx: Tx,
  place_id: Text,
  number: Int,
  cause: Int,
) {
  claim answers_only(old db, db, (user.id, place_id, number))
  claim every key: ReportKey {
    identical(db.corrected.row(key)?.causes, (old db).corrected.row(key)?.causes)
  }

  var answer = answer_so_far(db, user, tx, place_id, number, cause)
  answer.noted = including(answer.noted, cause)
  db.corrected.put((user.id, place_id, number), answer)
}

// Fails unless the report is this worker's, and rests on that retraction.
fn answer_so_far(
  db: State,
  user: User,
  tx: Tx,
  place_id: Str,
  number: Int,
  cause: Int,
) -> Correction {
  access.check_own_report(db, user, place_id, number)
  reports = access.reports(db, user, place_id)
  tellers = tracing.lineage(reports, number)
  if not tellers[1..].has(cause) or reports[cause].retraction is none {
    fail calls.invalid("That report doesn't need that correction now.")
  }

  saved = access.correction(db, user, place_id, number)
  Correction { at: tx.now, causes: saved?.causes, noted: saved?.noted }
}

fn including(take causes: Set<Int>?, cause: Int) -> Set<Int> {
  var all = causes else Set<Int>()
  all.add(cause)
  all
}

// Returns the retractions that a worker needn't be shown again. An unlink or a link can change how
// a story begins after they've pressed "Got it", and they may then owe a correction after all.
fn answered(correction: Correction?, origin: Int, basis: Basis) -> Set<Int> {
  // "Got it" never covers the report that began the story, or anything in a story with no sighting.
  claim every cause: Int {
    if cause == origin or basis is not :saw(_) {
      result.has(cause) == (correction?.causes is some(told) and told.has(cause))
    }
  }

  var done = correction?.causes else Set<Int>()
  if basis is :saw(_) and correction?.noted is some(noted) {
    for cause in noted {
      if cause != origin { done.add(cause) }
    }
  }

  done
}

// ## The terms of the claims above

// A notice has a witness just when its story begins with a sighting that isn't retracted, and then
// has that sighting's author and time.
spec fn has_true_witness(db: State, notice: CorrectionNotice) -> Bool {
  any origin: Int {
    descent.begins_with(db, notice.place_id, notice.number, origin)
      and descent.report_at(db, notice.place_id, origin) is some(first)
      and notice.witness?.seen_at == evidence.firsthand_at(first)
      and if notice.witness is some(it) { it.name == (db.names.row(first.author_id) else "") }
  }
}

// Nothing is answered but the corrections of this one report.
spec fn answers_only(before: State, after: State, key: ReportKey) -> Bool {
  after.corrected.differs_only_at(before.corrected, key)
    and identical(after.dismissed_links.contents(), before.dismissed_links.contents())
    and identical(after.told_of_change.contents(), before.told_of_change.contents())
    and identical(after.told_of_undone.contents(), before.told_of_undone.contents())
}
