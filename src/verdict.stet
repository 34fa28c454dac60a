// Counts a place's independent witnesses, and says how far it can be trusted.
part proofs/verdict

import ../share/terms { Condition, Status }
import ./board { Summary }
import ./evidence { firsthand_at }
import ./overtaking { LastPairs, Pair }
import ./rows { Report, Reports }

// One person's latest word on a place. `number` is that of their report.
pub data Sighting {
  number: Int,
  witness_id: Text,
  condition: Condition,
  seen_at: Moment,
  overtaken_by: Pair?,
}

pub fn Sighting.is_current(self, since: Moment) -> Bool {
  @seen_at >= since and @overtaken_by is none
}

fn Sighting.counts_as_overtaken(self, since: Moment) -> Bool {
  @seen_at >= since and @overtaken_by is not none
}

pub data Verdict {
  status: Status,
  sightings: Map<Text, Sighting>,  // By witness, so that nobody can be in it twice.
  stale_before: Moment,
}

pub fn assess(reports: Reports, stale_before: Moment) -> Verdict {
  // These say what must never happen, straight from the reports. Nothing is confirmed on one
  // person's word or by one who's overtaken, and nothing looks current unless someone has seen it
  // recently.
  claim if result.status is :confirmed {
    any _, a in reports {
      any _, b in reports {
        is_firsthand_since(a, stale_before)
          and is_firsthand_since(b, stale_before)
          and a.author_id != b.author_id
          and a.condition == b.condition
          and not evidence.is_overtaken(reports, a)
          and not evidence.is_overtaken(reports, b)
      }
    }
  }

  claim (result.status is :confirmed | :single_source | :disputed)
    == any _, report in reports { is_firsthand_since(report, stale_before) }

  // The rest is claimed by these two functions.
  claim identical(result.sightings, latest_sightings(reports))
  claim result.status == status_of(result.sightings, stale_before)
  claim result.is_on(reports) and result.stale_before == stale_before

  sightings = latest_sightings(reports)
  Verdict { status: status_of(sightings, stale_before), sightings, stale_before }
}

pub spec fn Verdict.is_on(self, reports: Reports) -> Bool {
  (passable, blocked) = (@count_of(:passable), @count_of(:blocked))
  are_real(@sightings, reports)
    and (every number, report in reports { is_covered(@sightings, number, report) })
    and fits_counts(@status, passable, blocked, @sightings.size)
}

pub spec fn Verdict.count_of(self, condition: Condition) -> Int {
  count_since(@sightings, @stale_before, condition)
}

spec fn count_since(sightings: Map<Text, Sighting>, since: Moment, condition: Condition) -> Int {
  sightings.values().count(it => it.is_current(since) and it.condition == condition)
}

spec fn overtaken_since(sightings: Map<Text, Sighting>, since: Moment) -> Int {
  sightings.values().count(it => it.counts_as_overtaken(since))
}

spec fn fits_counts(status: Status, passable: Int, blocked: Int, ever: Int) -> Bool {
  match status {
    :disputed => passable > 0 and blocked > 0
    :confirmed => passable + blocked > 1 and (passable == 0 or blocked == 0)
    :single_source => passable + blocked == 1
    :stale => passable + blocked == 0 and ever > 0
    :unwitnessed => ever == 0
  }
}

// Each witness is listed with something that they saw, at the time that they saw it.
spec fn are_real(sightings: Map<Text, Sighting>, reports: Reports) -> Bool {
  every witness_id, sighting in sightings {
    reports.get(sighting.number) is some(report)
      and report.author_id == witness_id
      and sighting.witness_id == witness_id
      and report.condition == sighting.condition
      and firsthand_at(report) == sighting.seen_at
      and evidence.is_overtaken(reports, report) == (sighting.overtaken_by is not none)
  }
}

// If this report is firsthand, its witness is listed, with it or with a later one.
spec fn is_covered(sightings: Map<Text, Sighting>, number: Int, report: Report) -> Bool {
  at = firsthand_at(report) else return true
  kept = sightings.get(report.author_id) else return false
  kept.seen_at > at or (kept.seen_at == at and kept.number >= number)
}

spec fn is_firsthand_since(report: Report, since: Moment) -> Bool {
  firsthand_at(report) is some(at) and at >= since
}

// Of two sightings by one person at the same time, the one that was posted later is a correction.
fn latest_sightings(reports: Reports) -> Map<Text, Sighting> {
  claim are_real(result, reports)
  claim every number, report in reports { is_covered(result, number, report) }

  pairs = LastPairs(reports)
  var latest = Map<Text, Sighting>()
  for number, report in reports {
    invariant are_real(latest, reports)
    invariant every done, earlier in reports {
      _rest.has(done) or is_covered(latest, done, earlier)
    }

    seen_at = report.witnessed_at() else continue
    if latest.get(report.author_id) is some(kept)
        and (kept.seen_at, kept.number) > (seen_at, number) {
      continue
    }

    latest[report.author_id] = Sighting {
      number,
      witness_id: report.author_id,
      condition: report.condition,
      seen_at,
      overtaken_by: pairs.overtaking(report.condition, seen_at),
    }
  }

  latest
}

fn status_of(sightings: Map<Text, Sighting>, stale_before: Moment) -> Status {
  spec has_one = any _, a in sightings { a.is_current(stale_before) }
  spec has_two = any i, a in sightings {
    any j, b in sightings {
      i != j and a.is_current(stale_before) and b.is_current(stale_before)
    }
  }

  spec has_conflict = any _, a in sightings {
    any _, b in sightings {
      a.condition != b.condition and a.is_current(stale_before) and b.is_current(stale_before)
    }
  }

  claim (result is :disputed) == has_conflict
  claim (result is :confirmed) == (has_two and not has_conflict)
  claim (result is :single_source) == (has_one and not has_two)
  claim (result is :stale) == (not has_one and not sightings.is_empty())

  spec passable = count_since(sightings, stale_before, :passable)
  spec blocked = count_since(sightings, stale_before, :blocked)
  claim fits_counts(result, passable, blocked, sightings.size)

  if sightings.is_empty() { return :unwitnessed }
  current = sightings.values().filter(it => it.is_current(stale_before))
  first = current.first() else return :stale
  if current.any(it => it.condition != first.condition) { return :disputed }
  if current.size > 1 { :confirmed } else { :single_source }
}

// If two people saw different things at the same time, the warning comes first. Otherwise a tie
// goes to the one that was posted last.
pub fn Verdict.newest_first(self) -> List<Sighting> {
  claim is_permutation(result, @sightings.values())
  claim @is_newest(result.first())

  @sightings.values().sorted_by(it => (it.seen_at, it.condition is :blocked, it.number)).reversed()
}

pub spec fn Verdict.is_newest(self, found: Sighting?) -> Bool {
  newest = found else return @sightings.is_empty()
  (any _, it in @sightings { it == newest }) and every _, other in @sightings {
    other.seen_at < newest.seen_at
      or (other.seen_at == newest.seen_at
        and (newest.condition is :blocked or other.condition is :passable))
  }
}

pub fn Verdict.witness_count(self, condition: Condition) -> Int {
  claim result == @count_of(condition)

  @sightings.count((_, it) => it.is_current(@stale_before) and it.condition == condition)
}

pub fn Verdict.overtaken_count(self) -> Int {
  claim result == overtaken_since(@sightings, @stale_before)

  @sightings.count((_, it) => it.counts_as_overtaken(@stale_before))
}
