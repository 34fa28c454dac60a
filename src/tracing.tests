import ./verdict { hour, numbered, report }

test "each report is listed under the one that it was told from" {
  reports = numbered([
    report("ann", :saw(hour(9))),
    report("bo", :retold(1)),
    report("cy", :heard),
    report("di", :retold(1)),
    report("ed", :retold(2)),
  ])
  expect origins(reports) == [1, 3]
  outline = Grapevine(reports).spread_from(1).map(it => (it.number, it.depth))
  expect outline == [(1, 0), (2, 1), (5, 2), (4, 1)]
}

// Each choice adds a sighting, or a retelling of an earlier report.
fn gossip(choices: [u8?]) -> Reports {
  var reports = List<rows.Report>()
  for i, choice in choices {
    reports.push(
      report(
        "ann",
        if choice is some(n) and i > 0 { :retold(Int(n) % i + 1) } else { :saw(hour(9)) },
      )
    )
  }

  numbered(reports)
}

test "every report is in exactly one story" (choices: List<u8?>) {
  reports = gossip(choices)
  traced = origins(reports).flat_map(origin => Grapevine(reports).spread_from(origin))
  expect traced.map(it => it.number).sorted() == reports.keys()
}
