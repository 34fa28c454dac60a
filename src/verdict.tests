import ./sample_reports { hour, numbered, report }

fn at_noon(reports: [Report]) -> Verdict { assess(numbered(reports), hour(6)) }

fn sighting(witness_id: Str, at: Int, condition: Condition = :blocked) -> Report {
  report(witness_id, :saw(hour(at)), condition)
}

test "one remark that comes back as five reports has one witness" {
  verdict = at_noon([
    sighting("ann", 9),
    report("bo", :retold(1)),
    report("cy", :retold(2)),
    report("di", :retold(1)),
    report("ed", :heard),
  ])
  expect verdict.status is :single_source and verdict.sightings.keys() == ["ann"]
}

test "it takes a second person to confirm a sighting" {
  expect at_noon([sighting("ann", 9), sighting("ann", 10)]).status is :single_source
  expect at_noon([sighting("ann", 9), sighting("bo", 10)]).status is :confirmed
}

test "a majority doesn't settle a dispute, but its witness's second look does" {
  disputed: List<Report> = [sighting("ann", 10, :passable), sighting("bo", 10), sighting("cy", 10)]
  expect at_noon(disputed).status is :disputed
  expect at_noon(disputed + [sighting("ann", 11)]).status is :confirmed
}

test "nobody is overtaken on one person's word, however often it's posted or repeated" (
  condition: Condition,
  later: List<(u8, Condition)>,
  relays: List<u8>,
) {
  looks = later.map(((at, seen_as)) => sighting("bo", at % 12, seen_as))
  echoes = relays.map(who => report("{who}", :retold(2), later.first()?.1 else condition))
  expect at_noon([sighting("ann", 6, condition)] + looks + echoes).overtaken_count() == 0
}

test "a stale sighting neither confirms nor disputes" {
  old_one = sighting("ann", 5, each(:blocked, :passable))
  expect at_noon([old_one, sighting("bo", 6)]).status is :single_source
}

test "a retelling doesn't renew a stale sighting" {
  expect at_noon([sighting("ann", 5), report("bo", :retold(1))]).status is :stale
}

test "rumors have no witness" {
  expect at_noon([]).status is :unwitnessed
  expect at_noon([report("ann", :heard), report("bo", :heard)]).status is :unwitnessed
}

test "a witness's word is what they saw last, and in a tie what they posted last" {
  expect at_noon([sighting("ann", 10), sighting("ann", 9, :passable)]).newest_first()[0].number == 1
  expect at_noon([sighting("ann", 9), sighting("ann", 9, :passable)]).newest_first()[0].number == 2
}

test "of two sightings at the same time, the warning comes first" {
  verdict =
    at_noon([sighting("ann", 9, :passable), sighting("bo", 9), sighting("cy", 9, :passable)])
  expect verdict.newest_first()[0].condition is :blocked
}

test "no amount of talk changes a verdict" (
  seen: List<(u8, u8, Condition)>,
  talk: List<(u8, Int?, Condition)>,
) {
  sightings = seen.map(((who, at, condition)) => sighting("{who % 4}", at % 12, condition))
  echoes = talk.map(((who, source, condition)) => {
    report("{who}", if source is some(number) { :retold(number) } else { :heard }, condition)
  })

  expect at_noon(sightings + echoes) == at_noon(sightings)
}
