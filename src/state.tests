// These tests break each rule in `State.rules` on purpose. The mutations never do, so nothing else
// would notice if a rule were weakened or removed.

const now = Moment.epoch() + 24h
const coordinator = roles.rank(:coordinator)

fn report_by(author_id: Str, basis: rows.Basis) -> Report {
  Report { author_id, posted_at: now, basis, condition: :blocked }
}

fn change_by(coordinator_id: Str, source: Int?) -> LinkChange {
  LinkChange { number: 1, source, coordinator_id, at: now, reason: "" }
}

// Returns whether the rules let `user_id` make this edit, starting from a State in which Ann has
// seen that the bridge is blocked, and Bo has taken back a rumor.
fn is_allowed(user_id: Str, role: Int = 0, make_edit: fn(edit State)) -> Bool {
  var before = State {}
  before.places.insert("bridge", Place { details: rows.PlaceDetails { name: "Bridge" } })
  before.reports.insert(("bridge", 1), report_by("ann", :saw(now - 1h)))
  before.reports.insert(("bridge", 2), retracted(report_by("bo", :heard)))
  before.link_changes.insert(("bridge", 1), change_by("cora", none))
  var after = copy before, tx = saved_state.fake_tx(user_id, now, role)
  make_edit(edit after)
  saved_state.run_rules(before, after, edit tx)
  tx.broken_rule is none  // It's an Error, whose text() is the rule's message, or else its name.
}

test "only a coordinator can set someone else's name" {
  expect is_allowed("ann", current => current.names.put("ann", "Ann"))
  expect not is_allowed("bo", current => current.names.put("ann", "Ann"))
  expect is_allowed("bo", coordinator, current => current.names.put("ann", "Ann"))
}

test "only a coordinator changes a place, and none is removed" {
  (id, ford) = (each("bridge", "ford"), Place { details: rows.PlaceDetails { name: "Ford" } })
  expect is_allowed("cora", coordinator, current => current.places.put(id, ford))
  expect not is_allowed("ann", current => current.places.put(id, ford))
  expect not is_allowed("cora", coordinator, current => current.places.remove("bridge"))
}

fn may_post(user_id: Str, report: Report, place_id: Str = "bridge") -> Bool {
  is_allowed(user_id, coordinator, current => current.reports.put((place_id, 9), report))
}

test "a report is posted now, by its author, about a listed place" {
  rumor = report_by("bo", :heard)
  expect may_post("bo", rumor)
  expect not may_post("cy", rumor)
  expect not may_post("bo", rumor, place_id: "nowhere")
  expect not may_post("bo", Report { ..rumor, posted_at: now - 1s })
}

test "nothing is seen in the future" {
  expect may_post("bo", report_by("bo", :saw(now)))
  expect not may_post("bo", report_by("bo", :saw(now + 1s)))
}

test "what was posted is never edited or removed" {
  renewed = report_by("ann", :saw(now))
  expect not is_allowed("ann", coordinator, current => current.reports.put(("bridge", 1), renewed))
  expect not is_allowed("ann", coordinator, current => current.reports.remove(("bridge", 1)))
}

test "a report rests on one that's there and says the same" {
  expect may_post("bo", report_by("bo", :retold(1)))
  expect not may_post("bo", report_by("bo", :retold(each(8, 9))))
  expect not may_post("bo", Report { ..report_by("bo", :retold(1)), condition: :passable })
}

fn retracted(report: Report) -> Report {
  Report { ..report, retraction: rows.Retraction { at: now, reason: "" } }
}

test "only its author retracts a report, and that's for good" {
  taken_back = retracted(report_by("ann", :saw(now - 1h)))
  expect is_allowed("ann", current => current.reports.put(("bridge", 1), taken_back))
  expect not is_allowed(
    "al",
    roles.rank(:admin),
    current => current.reports.put(("bridge", 1), taken_back),
  )
  expect not is_allowed(
    "bo",
    current => current.reports.put(("bridge", 2), report_by("bo", :heard)),
  )
}

// Links Ann's sighting, with none of the mutation's checks.
fn force_link(edit current: State, source: Int, recorded: LinkChange?) {
  _ = current.reports.update(("bridge", 1), report => { report.linked_to = source })
  if recorded is some(change) { current.link_changes.put(("bridge", 2), change) }
}

test "no report rests on itself" {
  expect not is_allowed(
    "cora",
    coordinator,
    current => force_link(edit current, 1, change_by("cora", 1)),
  )
}

test "only a coordinator links or unlinks, and that's recorded" {
  expect is_allowed(
    "cora",
    coordinator,
    current => force_link(edit current, 2, change_by("cora", 2)),
  )
  expect not is_allowed("ann", current => force_link(edit current, 2, change_by("ann", 2)))
  wrong: LinkChange? = each(none, change_by("al", 2), change_by("cora", none))
  expect not is_allowed("cora", coordinator, current => force_link(edit current, 2, wrong))
}

test "the record of links never changes" {
  expect not is_allowed("cora", coordinator, current => current.link_changes.remove(("bridge", 1)))
}

test "a lead stays with the worker who wrote it" {
  lead = Private("bo", Lead { contact: "The ferryman" })
  expect is_allowed("bo", current => current.leads.put(("bridge", 2), lead))
  expect not is_allowed("ann", current => current.leads.put(("bridge", 2), lead))
}

test "nobody dismisses another's correction" {
  told = Correction { at: now, causes: Set.of([1]) }
  expect is_allowed("bo", current => current.corrected.put(("bo", "bridge", 2), told))
  expect not is_allowed("ann", current => current.corrected.put(("bo", "bridge", 2), told))
}
