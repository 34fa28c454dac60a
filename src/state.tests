// These tests break each rule in `State.rules` on purpose. The mutations never do, so nothing else
// would notice if a rule were weakened or removed.

const coordinator = roles.rank(:coordinator)

// Returns whether the rules let `user_id` make this edit, starting from a State that has one place.
fn is_allowed(user_id: Str, role: Int = 0, make_edit: fn(edit State)) -> Bool {
  var before = State {}
  before.places.insert("bridge", Place { details: rows.PlaceDetails { name: "Bridge" } })
  var after = copy before, tx = saved_state.fake_tx(user_id, Moment.epoch(), role)
  make_edit(edit after)
  saved_state.run_rules(before, after, edit tx)
  tx.broken_rule is none  // It's an Error, whose text() is the rule's message, or else its name.
}

test "only a coordinator can set someone else's name" {
  expect is_allowed("ann", current => current.names.put("ann", "Ann"))
  expect not is_allowed("bo", current => current.names.put("ann", "Ann"))
  expect is_allowed("bo", coordinator, current => current.names.put("ann", "Ann"))
}

test "only a coordinator changes a place, and none is removed" {
  (id, ford) = (each("bridge", "ford"), Place { details: rows.PlaceDetails { name: "Ford" } })
  expect is_allowed("cora", coordinator, current => current.places.put(id, ford))
  expect not is_allowed("ann", current => current.places.put(id, ford))
  expect not is_allowed("cora", coordinator, current => current.places.remove("bridge"))
}
