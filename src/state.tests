// These tests break each rule in `State.rules` on purpose. The mutations never do, so nothing else
// would notice if a rule were weakened or removed. Each expects its own rule's name, since another
// rule may refuse the same change.

const now = Moment.epoch() + 24h
const coordinator = roles.rank(:coordinator)

fn report_by(author_id: Str, basis: rows.Basis) -> Report {
  Report { author_id, posted_at: now, basis, condition: :blocked }
}

fn change_by(coordinator_id: Str, source: Int?) -> LinkChange {
  LinkChange { number: 1, source, coordinator_id, at: now, reason: "" }
}

// Ann has seen that the bridge is blocked, Bo has taken back a rumor, and Cy has retold Ann's
// report.
fn sample() -> State {
  var state = State {}
  state.places.insert("bridge", Place { details: rows.PlaceDetails { name: "Bridge" } })
  state.places.insert("weir", Place {
    details: rows.PlaceDetails { name: "Weir" },
    is_archived: true,
  })

  state.reports.insert(("bridge", 1), report_by("ann", :saw(now - 1h)))
  state.reports.insert(("bridge", 2), retracted(report_by("bo", :heard)))
  state.reports.insert(("bridge", 3), report_by("cy", :retold(1)))

  // Di's old rumor has been traced to Bo's, and Ed has just had a look, which Fay has retold.
  state.reports.insert(("bridge", 4), Report {
    ..report_by("di", :heard),
    posted_at: now - 1h,
    linked_to: 2,
  })

  state.reports.insert(("bridge", 5), report_by("ed", :saw(now)))
  state.reports.insert(("bridge", 6), report_by("fay", :retold(5)))

  // Gus posted a sighting an hour ago.
  state.reports.insert(("bridge", 7), Report {
    ..report_by("gus", :saw(now - 2h)),
    posted_at: now - 1h,
  })

  state.leads.insert(("bridge", 4), Private("di", Lead { contact: "The miller" }))
  state.link_changes.insert(("bridge", 1), change_by("cora", none))
  state
}

// Returns the name of the first rule that stops `user_id` from making this edit.
fn broken_by(user_id: Str, role: Int = 0, make_edit: fn(edit State)) -> Text? {
  before = sample()
  var after = copy before, tx = saved_state.fake_tx(user_id, now, role)
  make_edit(edit after)
  saved_state.run_rules(before, after, edit tx)
  tx.broken_rule.map(rule => "{rule.text()}")
}

test "only a coordinator can set someone else's name" {
  expect broken_by("ann", db => db.names.put("ann", "Ann")) is none
  expect broken_by("bo", coordinator, db => db.names.put("ann", "Ann")) is none
  expect broken_by("bo", db => db.names.put("ann", "Ann"))
    == "only a coordinator can set someone else's name"
}

test "only a coordinator changes a place, and none is removed" {
  rule = "only a coordinator changes a place, and none is removed"
  (id, ford) = (each("bridge", "ford"), Place { details: rows.PlaceDetails { name: "Ford" } })
  expect broken_by("cora", coordinator, db => db.places.put(id, ford)) is none
  expect broken_by("ann", db => db.places.put(id, ford)) == rule
  expect broken_by("cora", coordinator, db => db.places.remove("bridge")) == rule
}

fn broken_by_post(user_id: Str, report: Report, place_id: Str = "bridge") -> Text? {
  broken_by(user_id, coordinator, db => db.reports.put((place_id, 9), report))
}

test "a report is posted now, by its author, about a listed place" {
  rule = "a report is posted now, by its author, about a listed place"
  rumor = report_by("bo", :heard)
  expect broken_by_post("bo", rumor) is none
  expect broken_by_post("cy", rumor) == rule
  expect broken_by_post("bo", rumor, place_id: each("nowhere", "weir")) == rule
  expect broken_by_post("bo", Report { ..rumor, posted_at: now - 1s }) == rule
}

test "nobody posts over 1,000 reports in 24 hours" {
  // Bo has posted one already, and taken it back.
  expect broken_by("bo", db => add_rumors(edit db, 999)) is none
  expect broken_by("bo", db => add_rumors(edit db, 1000))
    == "nobody posts over 1,000 reports in 24 hours"
}

fn add_rumors(edit db: State, count: Int) {
  for i in 0..count {
    db.reports.insert(("bridge", 10 + i), report_by("bo", :heard))
  }
}

test "nothing is seen in the future" {
  expect broken_by_post("bo", report_by("bo", :saw(now))) is none
  expect broken_by_post("bo", report_by("bo", :saw(now + 1s))) == "nothing is seen in the future"
}

test "what was posted is never edited or removed" {
  rule = "what was posted is never edited or removed"
  renewed = report_by("ann", :saw(now))
  expect broken_by("ann", coordinator, db => db.reports.put(("bridge", 1), renewed)) == rule
  expect broken_by("ann", coordinator, db => db.reports.remove(("bridge", 1))) == rule
}

test "a report rests on one that's there and says the same" {
  rule = "a report rests on one that's there and says the same"
  expect broken_by_post("bo", report_by("bo", :retold(1))) is none
  expect broken_by_post("bo", report_by("bo", :retold(each(8, 9)))) == rule
  expect broken_by_post("bo", Report { ..report_by("bo", :retold(1)), condition: :passable })
    == rule
}

test "a retelling is of someone else's report, and is never linked" {
  rule = "a retelling is of someone else's report, and is never linked"
  expect broken_by_post("ann", report_by("ann", :retold(1))) == rule
  expect broken_by_link(3, 2) == rule
}

fn retracted(report: Report) -> Report {
  Report { ..report, retraction: rows.Retraction { at: now, reason: "" } }
}

test "only its author retracts a report, and that's for good" {
  rule = "only its author retracts a report, and that's for good"
  taken_back = retracted(report_by("ann", :saw(now - 1h)))
  expect broken_by("ann", db => db.reports.put(("bridge", 1), taken_back)) is none
  expect broken_by("al", roles.rank(:admin), db => db.reports.put(("bridge", 1), taken_back))
    == rule
  expect broken_by("bo", db => db.reports.put(("bridge", 2), report_by("bo", :heard))) == rule
}

// Links a report, with none of the mutation's checks.
fn force_link(edit db: State, number: Int, source: Int, recorded: LinkChange?) {
  _ = db.reports.update(("bridge", number), report => { report.linked_to = source })
  if recorded is some(change) { db.link_changes.put(("bridge", 2), change) }
}

fn broken_by_link(number: Int, source: Int) -> Text? {
  line = LinkChange { ..change_by("cora", source), number }
  broken_by("cora", coordinator, db => force_link(edit db, number, source, line))
}

test "no report rests on itself" {
  expect broken_by_link(1, each(1, 3)) == "no report rests on itself"
}

test "no report is linked to what was seen after it was posted" {
  // Bo's rumor isn't older than Ed's sighting, but would take Di's with it. Gus posted before it.
  expect broken_by_link(each(2, 7), each(5, 6))
    == "no report is linked to what was seen after it was posted"
  expect broken_by_link(each(2, 5, 7), each(1, 3)) is none

  // Ann dated her sighting before Ed's, but posted it no earlier.
  expect broken_by_link(1, each(5, 6)) is none
}

test "only a coordinator links or unlinks, and that's recorded" {
  rule = "only a coordinator links or unlinks, and that's recorded"
  expect broken_by_link(1, 2) is none
  expect broken_by("ann", db => force_link(edit db, 1, 2, change_by("ann", 2))) == rule
  wrong: LinkChange? = each(none, change_by("al", 2), change_by("cora", none))
  expect broken_by("cora", coordinator, db => force_link(edit db, 1, 2, wrong)) == rule
}

test "the record has only links that were made" {
  rule = "the record has only links that were made"
  made_up = change_by(each("cora", "al"), each(some(2), none))
  expect broken_by("cora", coordinator, db => db.link_changes.put(("bridge", 2), made_up)) == rule

  // Nor can a real link bring a second line with it, or be backdated.
  beside_real_link = broken_by("cora", coordinator, db => {
    force_link(edit db, 1, 2, change_by("cora", 2))
    db.link_changes.put(("bridge", 3), made_up)
  })

  expect beside_real_link == rule
  backdated = LinkChange { ..change_by("cora", 2), at: now - 1h }
  expect broken_by("cora", coordinator, db => force_link(edit db, 1, 2, backdated)) == rule
}

test "the record of links never changes" {
  rule = "the record of links never changes"
  expect broken_by("cora", coordinator, db => db.link_changes.remove(("bridge", 1))) == rule
  blamed = change_by("al", none)
  expect broken_by("cora", coordinator, db => db.link_changes.put(("bridge", 1), blamed)) == rule
}

test "a lead stays with the worker who wrote it" {
  rule = "a lead stays with the worker who wrote it"
  lead = Private("bo", Lead { contact: "The ferryman" })
  expect broken_by("bo", db => db.leads.put(("bridge", 2), lead)) is none
  expect broken_by("ann", db => db.leads.put(("bridge", 2), lead)) == rule
  expect broken_by("bo", db => db.leads.put(("bridge", 4), lead)) == rule
  expect broken_by("bo", db => db.leads.remove(("bridge", 4))) == rule
}

type NoticeKind = correction | link | change | undone

fn save_answer(edit db: State, kind: NoticeKind) {
  key = ("ann", "bridge", 1)
  match kind {
    :correction => db.corrected.put(key, Correction { at: now, causes: Set.of([1]) })
    :link => db.dismissed_links.put(key, now)
    :change => db.told_of_change.put(key, now)
    :undone => db.told_of_undone.put(key, now)
  }
}

test "nobody answers another's notice, of any kind" {
  rule = "nobody answers another's notice"
  for kind in NoticeKind.all {
    expect broken_by("ann", db => save_answer(edit db, kind)) is none
    expect broken_by("bo", db => save_answer(edit db, kind)) == rule
    expect broken_by("cora", coordinator, db => save_answer(edit db, kind)) == rule
  }
}
