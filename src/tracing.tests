import ./sample_reports { hour, numbered, report }

test "each report is listed under the one that it was told from" {
  reports = numbered([
    report("ann", :saw(hour(9))),
    report("bo", :retold(1)),
    report("cy", :heard),
    report("di", :retold(1)),
    report("ed", :retold(2)),
  ])
  expect origins(reports) == [1, 3]
  outline = Grapevine(reports).spread_from(1).map(it => (it.number, it.depth))
  expect outline == [(1, 0), (2, 1), (5, 2), (4, 1)]
}

test "a lineage can have every report at its place" {
  expect lineage(numbered([report("ann", :retold(2)), report("bo", :heard)]), 1) == [1, 2]
}

// Each choice adds a sighting, or a retelling of an earlier report.
fn gossip(choices: [u8?]) -> Reports {
  var reports = List<rows.Report>()
  for i, choice in choices {
    reports.push(
      report(
        "ann",
        if choice is some(n) and i > 0 { :retold(Int(n) % i + 1) } else { :saw(hour(9)) },
      )
    )
  }

  numbered(reports)
}

test "every report is in exactly one story" (choices: List<u8?>) {
  reports = gossip(choices)
  traced = origins(reports).flat_map(origin => Grapevine(reports).spread_from(origin))
  expect traced.map(it => it.number).sorted() == reports.keys()
}

// Listing them backwards puts each source after its listener, as links can.
test "a report is marked if anyone in its lineage has retracted" (
  choices: List<u8?>,
  taken_back: List<u8>,
) {
  forwards = gossip(choices)
  var reports = Map.of(forwards.keys().reversed(), number => (number, forwards[number]))
  for choice in taken_back {
    if edit reports.get(Int(choice) % 16) is some(found) {
      found.retraction = rows.Retraction { at: hour(12), reason: "" }
    }
  }

  marks = retraction_marks(reports)
  for number, _ in reports {
    expect marks.get(number)
      == lineage(reports, number).first_where(it => reports[it].retraction is not none)
  }
}
