// Counts a place's independent witnesses, and says how far it can be trusted.
import ../share/terms { Condition, Status }
import ./rows { Report, Reports }

// One person's latest word on a place. `number` is that of their report.
pub data Sighting { number: Int, witness_id: Text, condition: Condition, seen_at: Moment }

pub data Verdict {
  status: Status,
  sightings: Map<Text, Sighting>,  // By witness, so that nobody can be in it twice.
  stale_before: Moment,
}

pub fn assess(reports: Reports, stale_before: Moment) -> Verdict {
  // These say what must never happen, straight from the reports. Nothing is confirmed on one
  // person's word, and nothing looks current unless someone has seen it recently.
  claim if result.status is :confirmed {
    any _, a in reports {
      any _, b in reports {
        is_firsthand_since(a, stale_before)
          and is_firsthand_since(b, stale_before)
          and a.author_id != b.author_id
          and a.condition == b.condition
      }
    }
  }

  claim (result.status is :confirmed | :single_source | :disputed)
    == any _, report in reports { is_firsthand_since(report, stale_before) }

  // The rest is claimed by these two functions.
  claim identical(result.sightings, latest_sightings(reports))
  claim result.status == status_of(result.sightings, stale_before)

  sightings = latest_sightings(reports)
  Verdict { status: status_of(sightings, stale_before), sightings, stale_before }
}

spec fn firsthand_at(report: Report) -> Moment? {
  if report.retraction is not none or report.linked_to is not none { return none }
  if report.basis is :saw(at) { at } else { none }
}

spec fn is_firsthand_since(report: Report, since: Moment) -> Bool {
  firsthand_at(report) is some(at) and at >= since
}

// Of two sightings by one person at the same time, the one that was posted later is a correction.
fn latest_sightings(reports: Reports) -> Map<Text, Sighting> {
  // Each witness is listed with something that they saw, at the time that they saw it.
  claim every witness_id, sighting in result {
    reports.get(sighting.number) is some(report)
      and report.author_id == witness_id
      and sighting.witness_id == witness_id
      and report.condition == sighting.condition
      and firsthand_at(report) == sighting.seen_at
  }

  // No witness is left out, and none has seen anything since.
  claim every _, report in reports {
    if firsthand_at(report) is some(at) {
      result.get(report.author_id) is some(kept) and kept.seen_at >= at
    }
  }

  var latest = Map<Text, Sighting>()
  for number, report in reports {
    seen_at = report.witnessed_at() else continue
    if latest.get(report.author_id) is some(kept) and kept.seen_at > seen_at { continue }
    latest[report.author_id] = Sighting {
      number,
      witness_id: report.author_id,
      condition: report.condition,
      seen_at,
    }
  }

  latest
}

fn status_of(sightings: Map<Text, Sighting>, stale_before: Moment) -> Status {
  spec has_one = any _, a in sightings { a.seen_at >= stale_before }
  spec has_two = any i, a in sightings {
    any j, b in sightings {
      i != j and a.seen_at >= stale_before and b.seen_at >= stale_before
    }
  }

  spec has_conflict = any _, a in sightings {
    any _, b in sightings {
      a.condition != b.condition and a.seen_at >= stale_before and b.seen_at >= stale_before
    }
  }

  claim (result is :disputed) == has_conflict
  claim (result is :confirmed) == (has_two and not has_conflict)
  claim (result is :single_source) == (has_one and not has_two)
  claim (result is :stale) == (not has_one and not sightings.is_empty())

  if sightings.is_empty() { return :unwitnessed }
  current = sightings.values().filter(it => it.seen_at >= stale_before)
  first = current.first() else return :stale
  if current.any(it => it.condition != first.condition) { return :disputed }
  if current.size > 1 { :confirmed } else { :single_source }
}

// If two people saw different things at the same time, the warning comes first.
pub fn Verdict.newest_first(self) -> List<Sighting> {
  @sightings.values().sorted_by(it => (it.seen_at, it.condition is :blocked)).reversed()
}

pub fn Verdict.is_current(self, sighting: Sighting) -> Bool { sighting.seen_at >= @stale_before }
