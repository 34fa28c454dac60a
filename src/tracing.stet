// Traces each of a place's reports back to the one that it began with.
import ./rows { Reports }

// `depth` is how many tellings separate a report from its story's first.
pub data Telling { number: Int, depth: Int }

// Returns the numbers of the reports that rest on no other. Each begins a story.
pub fn origins(reports: Reports) -> List<Int> {
  reports.keys().filter(number => reports[number].source() is none)
}

// Who was told by whom, which is the other way round from how reports are saved.
pub type Grapevine { listeners: Map<Int, List<Int>> }

pub fn Grapevine.new(reports: Reports) -> Grapevine {
  var listeners = Map<Int, List<Int>>()
  for number, report in reports {
    if report.source() is some(source) { listeners.get_or_insert(source, []).push(number) }
  }

  Grapevine { listeners }
}

// Returns a report and all that rest on it, as an outline would list them. It ends because
// `State.rules` lets no report rest on itself.
pub fn Grapevine.spread_from(self, number: Int) -> List<Telling> {
  var found = List<Telling>()
  var waiting: List<Telling> = [Telling { number, depth: 0 }]
  while waiting.pop() is some(telling) {
    found.push(telling)
    told = @listeners.get(telling.number) else continue
    for listener in reverse told {
      waiting.push(Telling { number: listener, depth: telling.depth + 1 })
    }
  }

  found
}
