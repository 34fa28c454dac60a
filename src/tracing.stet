// Traces each of a place's reports back to the one that it began with. `State.rules` lets no report
// rest on itself, but these walks would end even if one did.
import ./descent
import ./dossier { Dossier }
import ./rows { Report, Reports }
import ./state { State }

// `depth` is how many tellings separate a report from its story's first.
pub data Telling { number: Int, depth: Int }

// Returns the numbers of the reports that rest on no other. Each begins a story.
pub fn origins(reports: Reports) -> List<Int> {
  claim every number: Int {
    result.has(number) == (reports.get(number) is some(report) and report.source() is none)
  }

  reports.keys().filter(number => reports[number].source() is none)
}

// Returns a report's number, then its source's, and so on back to its story's first.
pub fn lineage(reports: Reports, number: Int) -> List<Int> {
  claim result.first() == number and result.size <= reports.size
  claim every i in 0..result.size {
    reports.get(result[i]) is some(report) and report.source() == result.get(i + 1)
  }

  claim terminates

  var found = List<Int>(), teller = number
  for _ in 0..reports.size {
    found.push(teller)
    teller = reports[teller].source() else return found
  }

  panic("a report rests on itself")
}

// Who was told by whom, which is the other way round from how reports are saved.
pub type Grapevine {
  listeners: Map<Int, List<Int>>,
  report_count: Size,
  pub readonly reports: ProofOnly<Reports>,
}
  claim every source, told in @listeners {
    every number in told { @reports.get(number)?.source() == source }
  }
  claim every number, report in @reports {
    if report.source() is some(source) { @listeners.get(source) is some(told) and told.has(number) }
  }

pub fn Grapevine.new(reports: Reports) -> Grapevine {
  claim identical(result.reports, proof_only(reports))

  var listeners = Map<Int, List<Int>>()
  for number, report in reports {
    if report.source() is some(source) { listeners.get_or_insert(source, []).push(number) }
  }

  Grapevine { listeners, report_count: reports.size, reports: proof_only(reports) }
}

// Returns a report and all that rest on it, as an outline would list them.
pub fn Grapevine.spread_from(self, number: Int) -> List<Telling> {
  claim is_spread(@reports, number, result)
  claim terminates

  var found = List<Telling>()
  var waiting: List<Telling> = [Telling { number, depth: 0 }]
  while waiting.pop() is some(telling) {
    invariant found.size <= @report_count
    invariant if found.is_empty() {
      waiting == [Telling { number, depth: 0 }]
    } else {
      found[0] == Telling { number, depth: 0 }
        and every next in waiting { has_teller(@reports, found, found.size, next) }
    }

    invariant every i in 1..found.size { has_teller(@reports, found, i, found[i]) }
    invariant every listener, report in @reports {
      if report.source() is some(source) and lists(found, source) {
        lists(found, listener) or lists(waiting, listener)
      }
    }

    decreases @report_count - found.size

    if found.size == @report_count { panic("a report rests on itself") }
    found.push(telling)
    told = @listeners.get(telling.number) else continue
    spec earlier = waiting
    for at, listener in reverse told {
      invariant every next in waiting { has_teller(@reports, found, found.size, next) }
      invariant every next in earlier { lists(waiting, next.number) }
      invariant every i in at..told.size { lists(waiting, told[i]) }

      waiting.push(Telling { number: listener, depth: telling.depth + 1 })
    }
  }

  found
}

// Returns the report that began each one's story, by number. Walking back from each instead would
// be quadratic in a chain's length. `db` is only for the claim.
pub fn origin_of_each(db: State, here: Dossier) -> Map<Int, Int> {
  proved require descent.are_saved_at(db, here.place_id, here.reports)
  claim every number, origin in result { descent.begins_with(db, here.place_id, number, origin) }

  grapevine = Grapevine(here.reports)
  var found = Map<Int, Int>()
  for origin in origins(here.reports) {
    spread = grapevine.spread_from(origin)
    proof descent.spread_adds_none(db, here.place_id, here.reports, origin, spread)
    for telling in spread { found[telling.number] = origin }
  }

  found
}

// It begins with the report, has each of the rest after its teller, and leaves out no listener.
pub spec fn is_spread(reports: Reports, number: Int, spread: [Telling]) -> Bool {
  spread.size > 0
    and spread[0].number == number
    and spread[0].depth == 0
    and (every i in 1..spread.size { has_teller(reports, spread, i, spread[i]) })
    and every listener, report in reports {
      if report.source() is some(source) and lists(spread, source) { lists(spread, listener) }
    }
}

pub spec fn lists(spread: [Telling], number: Int) -> Bool {
  any telling in spread { telling.number == number }
}

pub spec fn has_teller(reports: Reports, spread: [Telling], end: Int, telling: Telling) -> Bool {
  any i, teller in spread {
    i < end
      and reports.get(telling.number)?.source() == teller.number
      and telling.depth == teller.depth + 1
  }
}

// Finds each report that was taken back, or that rests on one that was. The map gives the number of
// the nearest such report.
pub fn retraction_marks(reports: Reports) -> Map<Int, Int> {
  claim miss_nothing(reports, result)
  claim every _, cause in result {
    reports.get(cause) is some(report) and report.retraction is not none
  }

  claim are_handed_down(reports, result)
  claim terminates

  // A link can point at a later report, so one pass may not be enough.
  var marks = Map<Int, Int>()
  loop {
    invariant are_handed_down(reports, marks)
    decreases max(reports.size + 1 - marks.size, 0)

    proof pigeonhole(marks.keys(), number => number, reports.keys())
    spec marked_before = marks.size
    var has_grown = false
    for number, report in reports {
      invariant are_handed_down(reports, marks)
      invariant has_grown or every done, earlier in reports {
        _rest.has(done) or marks.has(done) or not is_due_a_mark(marks, earlier)
      }

      invariant marks.size >= marked_before + Int(has_grown)

      if marks.has(number) { continue }
      cause = if report.retraction is not none {
        number
      } else {
        marks.get(report.source() else continue) else continue
      }

      marks[number] = cause
      has_grown = true
    }

    if not has_grown { return marks }
  }
}

pub spec fn miss_nothing(reports: Reports, marks: Map<Int, Int>) -> Bool {
  every number, report in reports { marks.has(number) == is_due_a_mark(marks, report) }
}

spec fn is_due_a_mark(marks: Map<Int, Int>, report: Report) -> Bool {
  report.retraction is not none or (report.source() is some(source) and marks.has(source))
}

// A mark begins at a retraction, and otherwise is the same as that of the report's source.
pub spec fn are_handed_down(reports: Reports, marks: Map<Int, Int>) -> Bool {
  every number, cause in marks {
    reports.get(number) is some(report)
      and if report.retraction is not none {
        cause == number
      } else {
        report.source() is some(source) and marks.get(source) == cause
      }
  }
}

// Returns the number of the nearest retracted report that this one rests on, apart from `skipped`.
pub fn retraction_behind(
  reports: Reports,
  marks: Map<Int, Int>,
  number: Int,
  skipped: Set<Int>,
) -> Int? {
  claim terminates

  var teller = number
  for _ in 0..reports.size {
    teller = try marks.get(try reports[teller].source())
    if not skipped.has(teller) { return teller }
  }

  panic("a report rests on itself")
}
