const start = Moment.epoch() + 24h

// The device's clock is an hour slow.
fn arrival(sent_after: Duration, came_after: Duration) -> Arrival {
  Arrival { as_of: start + sent_after, at: start - 1h + came_after }
}

test "an answer is fresh after any silence, unless it was held up or is an earlier one" {
  first = arrival(0s, 0s)
  expect arrival(15s, 17s).is_fresh(first) and arrival(8h, 8h + 14s).is_fresh(first)
  expect not arrival(15s, 8h).is_fresh(first) and not arrival(-15s, 1s).is_fresh(first)
  expect arrival(8h, 8h + 2s).is_fresh(arrival(15s, 8h))
}
