// Tells a change in the water from a disagreement. It goes by all of a place's sightings, and not
// just each witness's word, since one goes on overtaking after its witness has looked again.
import ../share/terms { Condition }
import ./evidence { firsthand_at }
import ./rows { Report, Reports }

// Reopening needs more care than closing.
const reopening_gap = 1h

// A sighting that's neither retracted nor linked. `number` is that of its report.
pub data Look { number: Int, seen_at: Moment }

// Returns the one that was seen last, and in a tie posted last, of those that are wanted.
pub fn last_look(reports: Reports, is_wanted: fn(Report, Moment) -> Bool) -> Look? {
  claim if result is some(look) {
    reports.get(look.number) is some(report)
      and firsthand_at(report) == look.seen_at
      and is_wanted(report, look.seen_at)
  }

  claim every _, report in reports {
    if firsthand_at(report) is some(at) and is_wanted(report, at) {
      result is some(look) and at <= look.seen_at
    }
  }

  var last: Look? = none
  for number, report in reports {
    seen_at = report.witnessed_at() else continue
    if last is some(kept) and (kept.seen_at, kept.number) > (seen_at, number) { continue }
    if is_wanted(report, seen_at) { last = Look { number, seen_at } }
  }

  last
}

// The last two people to have seen a place in one condition. If any two overtake a sighting, they
// do.
pub data Pair { earlier: Look, later: Look }

pub data LastPairs { blocked: Pair?, passable: Pair? }

pub fn LastPairs.new(reports: Reports) -> LastPairs {
  claim every _, report in reports {
    if firsthand_at(report) is some(at) {
      (result.overtaking(report.condition, at) is not none)
        == evidence.is_overtaken(reports, report)
    }
  }

  LastPairs { blocked: last_pair(reports, :blocked), passable: last_pair(reports, :passable) }
}

fn last_pair(reports: Reports, condition: Condition) -> Pair? {
  claim if result is some(pair) {
    reports.get(pair.earlier.number) is some(a)
      and reports.get(pair.later.number) is some(b)
      and a.author_id != b.author_id
      and a.condition == condition
      and b.condition == condition
      and firsthand_at(a) == pair.earlier.seen_at
      and firsthand_at(b) == pair.later.seen_at
      and pair.earlier.seen_at <= pair.later.seen_at
  }

  claim every _, a in reports {
    every _, b in reports {
      if a.author_id != b.author_id
          and a.condition == condition
          and b.condition == condition
          and firsthand_at(a) is some(a_at)
          and firsthand_at(b) is some(b_at) {
        result is some(pair) and min(a_at, b_at) <= pair.earlier.seen_at
      }
    }
  }

  later = try last_look(reports, (report, _) => report.condition == condition)
  witness_id = reports[later.number].author_id
  earlier = try last_look(reports, (report, _) => {
    report.condition == condition and report.author_id != witness_id
  })

  Pair { earlier, later }
}

// Returns none if such a sighting isn't overtaken.
pub fn LastPairs.overtaking(self, condition: Condition, seen_at: Moment) -> Pair? {
  match (condition, @blocked, @passable) {
    (:passable, some(pair), _) if pair.earlier.seen_at > seen_at => pair
    (:blocked, _, some(pair)) if pair.earlier.seen_at - seen_at >= reopening_gap => pair
    else => none
  }
}
