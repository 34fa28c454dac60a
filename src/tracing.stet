// Traces each of a place's reports back to the one that it began with. `State.rules` lets no report
// rest on itself, but these walks would end even if one did.
import ./rows { Report, Reports }

// `depth` is how many tellings separate a report from its story's first.
pub data Telling { number: Int, depth: Int }

// Returns the numbers of the reports that rest on no other. Each begins a story.
pub fn origins(reports: Reports) -> List<Int> {
  reports.keys().filter(number => reports[number].source() is none)
}

// Returns a report's number, then its source's, and so on back to its story's first.
pub fn lineage(reports: Reports, number: Int) -> List<Int> {
  claim result.first() == number and result.size <= reports.size
  claim every i in 0..result.size {
    reports.get(result[i]) is some(report) and report.source() == result.get(i + 1)
  }

  claim terminates

  var found = List<Int>(), teller = number
  for _ in 0..reports.size {
    found.push(teller)
    teller = reports[teller].source() else return found
  }

  panic("a report rests on itself")
}

// Who was told by whom, which is the other way round from how reports are saved.
pub type Grapevine { listeners: Map<Int, List<Int>>, report_count: Size }

pub fn Grapevine.new(reports: Reports) -> Grapevine {
  var listeners = Map<Int, List<Int>>()
  for number, report in reports {
    if report.source() is some(source) { listeners.get_or_insert(source, []).push(number) }
  }

  Grapevine { listeners, report_count: reports.size }
}

// Returns a report and all that rest on it, as an outline would list them.
pub fn Grapevine.spread_from(self, number: Int) -> List<Telling> {
  claim terminates

  var found = List<Telling>()
  var waiting: List<Telling> = [Telling { number, depth: 0 }]
  while waiting.pop() is some(telling) {
    invariant found.size <= @report_count
    decreases @report_count - found.size

    if found.size == @report_count { panic("a report rests on itself") }
    found.push(telling)
    told = @listeners.get(telling.number) else continue
    for listener in reverse told {
      waiting.push(Telling { number: listener, depth: telling.depth + 1 })
    }
  }

  found
}

// Finds each report that was taken back, or that rests on one that was. The map gives the number of
// the nearest such report.
pub fn retraction_marks(reports: Reports) -> Map<Int, Int> {
  claim every number, report in reports {
    result.has(number)
      == (report.retraction is not none or (report.source() is some(source) and result.has(source)))
  }

  claim every _, cause in result {
    reports.get(cause) is some(report) and report.retraction is not none
  }

  claim are_handed_down(reports, result)
  claim terminates

  // A link can point at a later report, so one pass may not be enough.
  var marks = Map<Int, Int>()
  loop {
    invariant are_handed_down(reports, marks)
    decreases max(reports.size + 1 - marks.size, 0)

    proof pigeonhole(marks.keys(), number => number, reports.keys())
    spec marked_before = marks.size
    var has_grown = false
    for number, report in reports {
      invariant are_handed_down(reports, marks)
      invariant marks.size >= marked_before + Int(has_grown)

      if marks.has(number) { continue }
      cause = if report.retraction is not none {
        number
      } else {
        marks.get(report.source() else continue) else continue
      }

      marks[number] = cause
      has_grown = true
    }

    if not has_grown { return marks }
  }
}

// Returns the number of each retracted report that this one rests on, nearest first.
pub fn retractions_behind(reports: Reports, marks: Map<Int, Int>, number: Int) -> List<Int> {
  var found = List<Int>(), teller = number
  while reports[teller].source() is some(source) and marks.get(source) is some(cause) {
    found.push(cause)
    teller = cause
  }

  found
}

// A mark begins at a retraction, and otherwise is the same as that of the report's source.
spec fn are_handed_down(reports: Reports, marks: Map<Int, Int>) -> Bool {
  every number, cause in marks {
    reports.get(number) is some(report)
      and if report.retraction is not none {
        cause == number
      } else {
        report.source() is some(source) and marks.get(source) == cause
      }
  }
}
