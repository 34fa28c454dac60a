// A worker's own reports, and the corrections that they owe to whoever they've told.
import calls
import server/backend { Tx, User }
import ../share/terms { Condition }
import ./access
import ./account
import ./descent
import ./dossier { Dossier, Mark }
import ./evidence
import ./rows { Basis, Correction, Reports }
import ./state { State }
import ./tracing { Grapevine }

// Someone whose sighting begins a story, and who hasn't retracted it.
pub data Witness { name: Text, seen_at: Moment }

pub data OwnReport {
  place_id: Text,
  place_name: Text,
  number: Int,
  posted_at: Moment,
  basis: Basis,
  condition: Condition,
  linked_to: Int?,
  mark: Mark?,
  witness: Witness? = none,  // Only a notice has this, and it then asks for no correction.
}

export query list(user: User, db: State) -> List<OwnReport> {
  newest_first(access.places_reported_on(db, user).flat_map(id => posted_at_place(db, user, id)))
}

// Gives those that rest on something that has been taken back, until the worker has answered that.
// Each is marked with the nearest retraction that they haven't.
export query corrections(user: User, db: State) -> List<OwnReport> {
  claim if succeeds {
    every own in result { has_true_witness(db, own) }
  }

  newest_first(access.places_reported_on(db, user).flat_map(id => owed_at_place(db, user, id)))
}

// "I've told them". `cause` is the retracted report that the worker was shown. They're still asked
// about any other.
export mutation confirm_correction(
  user: User,
  edit db: State,
  edit tx: Tx,
  place_id: Text,
  number: Int,
  cause: Int,
) {
  claim answers_only(old db, db, (user.id, place_id, number))

  var answer = answer_so_far(db, user, tx, place_id, number, cause)
  answer.causes = including(answer.causes, cause)
  db.corrected.put((user.id, place_id, number), answer)
}

// "Got it". This is kept apart, since the worker hasn't told anyone.
export mutation note_withdrawal(
  user: User,
  edit db: State,
  edit tx: Tx,
  place_id: Text,
  number: Int,
  cause: Int,
) {
  claim answers_only(old db, db, (user.id, place_id, number))
  claim every key: (Text, Text, Int) {
    identical(db.corrected.row(key)?.causes, (old db).corrected.row(key)?.causes)
  }

  var answer = answer_so_far(db, user, tx, place_id, number, cause)
  answer.noted = including(answer.noted, cause)
  db.corrected.put((user.id, place_id, number), answer)
}

// Fails unless the report is this worker's, and rests on that retraction.
fn answer_so_far(
  db: State,
  user: User,
  tx: Tx,
  place_id: Str,
  number: Int,
  cause: Int,
) -> Correction {
  access.check_own_report(db, user, place_id, number)
  reports = access.reports(db, user, place_id)
  tellers = tracing.lineage(reports, number)
  if not tellers[1..].has(cause) or reports[cause].retraction is none {
    fail calls.invalid("That report doesn't need that correction now.")
  }

  saved = access.correction(db, user, place_id, number)
  Correction { at: tx.now, causes: saved?.causes, noted: saved?.noted }
}

fn including(take causes: Set<Int>?, cause: Int) -> Set<Int> {
  var all = causes else Set<Int>()
  all.add(cause)
  all
}

// Returns the retractions that a worker needn't be shown again. An unlink or a link can change how
// a story begins after they've pressed "Got it", and they may then owe a correction after all.
fn answered(correction: Correction?, origin: Int, basis: Basis) -> Set<Int> {
  // "Got it" never covers the report that began the story, or anything in a story with no sighting.
  claim every cause: Int {
    if cause == origin or basis is not :saw(_) {
      result.has(cause) == (correction?.causes is some(told) and told.has(cause))
    }
  }

  var done = correction?.causes else Set<Int>()
  if basis is :saw(_) and correction?.noted is some(noted) {
    for cause in noted {
      if cause != origin { done.add(cause) }
    }
  }

  done
}

fn newest_first(found: [OwnReport]) -> List<OwnReport> {
  found.sorted_by(own => own.posted_at).reversed()
}

fn posted_at_place(db: State, user: User, place_id: Text) -> List<OwnReport> {
  here = dossier.of_place(db, user, place_id)
  reports = here.reports
  marks = tracing.retraction_marks(reports)
  own = reports.keys().filter(number => access.is_author(user, reports[number]))
  own.map(number => listed(db, here, number, marks.get(number)))
}

fn owed_at_place(db: State, user: User, place_id: Text) -> List<OwnReport> {
  claim if succeeds {
    every own in result { has_true_witness(db, own) }
  }

  here = dossier.of_place(db, user, place_id)
  reports = here.reports
  marks = tracing.retraction_marks(reports)
  marked = reports.keys().filter(it => marks.has(it) and access.is_author(user, reports[it]))
  if marked.is_empty() { return [] }

  origins = origin_of_each(db, place_id, reports)
  marked.filter_map(number => {
    (origin, correction) = (origins[number], access.correction(db, user, place_id, number))
    done = answered(correction, origin, reports[origin].basis)
    cause = try tracing.retraction_behind(reports, marks, number, done)
    witness = reports[origin].witnessed_at()
      .map(seen_at => Witness { name: account.name_of(db, reports[origin].author_id), seen_at })

    OwnReport { ..listed(db, here, number, cause), witness }
  })
}

// Walking back from each report instead would be quadratic in a chain's length.
pub fn origin_of_each(db: State, place_id: Text, reports: Reports) -> Map<Int, Int> {
  proved require descent.are_saved_at(db, place_id, reports)
  claim every number, origin in result { descent.begins_with(db, place_id, number, origin) }

  grapevine = Grapevine(reports)
  var found = Map<Int, Int>()
  for origin in tracing.origins(reports) {
    spread = grapevine.spread_from(origin)
    proof descent.spread_adds_none(db, place_id, reports, origin, spread)
    for telling in spread { found[telling.number] = origin }
  }

  found
}

fn listed(db: State, here: Dossier, number: Int, cause: Int?) -> OwnReport {
  report = here.reports[number]
  OwnReport {
    place_id: here.place_id,
    place_name: here.place.details.name,
    number,
    posted_at: report.posted_at,
    basis: report.basis,
    condition: report.condition,
    linked_to: report.linked_to,
    mark: cause.map(it => here.mark(db, it)),
  }
}

// A notice has a witness just when its story begins with a sighting that isn't retracted, and then
// has that sighting's author and time.
spec fn has_true_witness(db: State, own: OwnReport) -> Bool {
  any origin: Int {
    descent.begins_with(db, own.place_id, own.number, origin)
      and descent.report_at(db, own.place_id, origin) is some(first)
      and own.witness?.seen_at == evidence.firsthand_at(first)
      and if own.witness is some(it) { it.name == (db.names.row(first.author_id) else "") }
  }
}

// Nothing is answered but the corrections of this one report.
spec fn answers_only(before: State, after: State, key: (Text, Text, Int)) -> Bool {
  after.corrected.differs_only_at(before.corrected, key)
    and identical(after.dismissed_links.contents(), before.dismissed_links.contents())
    and identical(after.told_of_change.contents(), before.told_of_change.contents())
    and identical(after.told_of_undoing.contents(), before.told_of_undoing.contents())
}
