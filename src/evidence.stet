// What the board and a place's screen have to say about a place, straight from its reports. Only
// proofs use this, and it calls none of the code that it judges.
import ../share/terms { Condition, Standing, Status }
import ./board { Summary }
import ./rows { Place, Report, Reports }

pub spec fn cutoff(place: Place, now: Moment) -> Moment { now - 1h * place.details.fresh_hours }

pub spec fn firsthand_at(report: Report) -> Moment? {
  if report.retraction is not none or report.linked_to is not none { return none }
  if report.basis is :saw(at) { at } else { none }
}

// A witness's word is the sighting that they saw last, or in a tie posted last.
pub spec fn is_word(reports: Reports, number: Int, report: Report) -> Bool {
  at = firsthand_at(report) else return false
  every other_number, other in reports {
    if other.author_id == report.author_id and firsthand_at(other) is some(other_at) {
      other_at < at or (other_at == at and other_number <= number)
    }
  }
}

// Whether `later` is one of the two sightings that it takes to overtake `report`.
pub spec fn helps_overtake(later: Report, report: Report) -> Bool {
  (some(later_at), some(at)) = (firsthand_at(later), firsthand_at(report)) else return false
  later.condition != report.condition
    and if report.condition is :passable { later_at > at } else { later_at - at >= 1h }
}

pub spec fn is_overtaken(reports: Reports, report: Report) -> Bool {
  opaque
  any _, a in reports {
    any _, b in reports {
      a.author_id != b.author_id and helps_overtake(a, report) and helps_overtake(b, report)
    }
  }
}

pub spec fn standing(reports: Reports, number: Int, report: Report, since: Moment) -> Standing {
  if report.retraction is not none { return :retracted }
  :saw(at) = report.basis else return :untraced
  if not is_word(reports, number, report) { return :superseded }
  if at < since { return :stale }
  if is_overtaken(reports, report) { :overtaken } else { :current }
}

pub spec fn counts_for(reports: Reports, number: Int, since: Moment, condition: Condition) -> Bool {
  reports.get(number) is some(report)
    and report.condition == condition
    and standing(reports, number, report, since) is :current
}

pub spec fn witness_count(reports: Reports, since: Moment, condition: Condition) -> Int {
  reports.keys().count(number => counts_for(reports, number, since, condition))
}

pub spec fn counts_as_overtaken(reports: Reports, number: Int, since: Moment) -> Bool {
  reports.get(number) is some(report) and standing(reports, number, report, since) is :overtaken
}

pub spec fn overtaken_count(reports: Reports, since: Moment) -> Int {
  reports.keys().count(number => counts_as_overtaken(reports, number, since))
}

pub spec fn status(summary: Summary) -> Status {
  witnesses = summary.saw_passable + summary.saw_blocked
  if summary.saw_passable > 0 and summary.saw_blocked > 0 { return :disputed }
  if witnesses > 1 { return :confirmed }
  if witnesses == 1 { return :single_source }
  if summary.last_seen_at is none { :unwitnessed } else { :stale }
}

// "Last seen" is some witness's word, and no other is later. In a tie, it's the warning.
pub spec fn is_last_seen(reports: Reports, seen_at: Moment?, seen_as: Condition?) -> Bool {
  last_at = seen_at
    else return seen_as is none and every _, report in reports { firsthand_at(report) is none }

  is_a_word = any number, report in reports {
    is_word(reports, number, report)
      and firsthand_at(report) == last_at
      and seen_as == report.condition
  }

  is_latest = every _, report in reports {
    if firsthand_at(report) is some(at) { at <= last_at }
  }

  hides_warning = seen_as is some(:passable) and any number, report in reports {
    is_word(reports, number, report)
      and firsthand_at(report) == last_at
      and report.condition is :blocked
  }

  is_a_word and is_latest and not hides_warning
}

// The opposite of "Last seen" was seen at this time, which is earlier but within the place's hours.
spec fn was_opposite_at(summary: Summary, reports: Reports, since: Moment, at: Moment) -> Bool {
  last_at = summary.last_seen_at else return false
  since <= at < last_at and any _, report in reports {
    firsthand_at(report) == at and summary.last_seen_as != report.condition
  }
}

// A Confirmed or Single-source place gives the latest such time, and no other place gives any.
pub spec fn says_what_it_was(summary: Summary, reports: Reports, since: Moment) -> Bool {
  if summary.status is not (:confirmed | :single_source) { return summary.opposite_seen_at is none }
  is_true = if summary.opposite_seen_at is some(at) { was_opposite_at(summary, reports, since, at) }
  is_true and every at: Moment {
    if was_opposite_at(summary, reports, since, at) {
      summary.opposite_seen_at is some(given) and at <= given
    }
  }
}

pub spec fn is_rumor(report: Report, since: Moment) -> Bool {
  if report.retraction is not none or report.linked_to is not none { return false }
  report.basis is :heard and report.posted_at >= since
}

// The board shows "Last seen" as the condition, so it mustn't be the word of someone who's
// overtaken.
pub spec fn is_backed(summary: Summary) -> Bool {
  if summary.saw_passable + summary.saw_blocked == 0 { return summary.overtaken_count == 0 }
  if summary.last_seen_as is some(:passable) {
    summary.saw_passable > 0
  } else {
    summary.saw_blocked > 0
  }
}

pub spec fn sums_up(summary: Summary, reports: Reports, since: Moment) -> Bool {
  opaque
  summary.saw_passable == witness_count(reports, since, :passable)
    and summary.saw_blocked == witness_count(reports, since, :blocked)
    and summary.overtaken_count == overtaken_count(reports, since)
    and summary.status == status(summary)
    and is_last_seen(reports, summary.last_seen_at, summary.last_seen_as)
    and is_backed(summary)
    and says_what_it_was(summary, reports, since)
    and summary.report_count == reports.size
    and summary.rumor_count == reports.values().count(report => is_rumor(report, since))
    and summary.warning_rumor_count
      == reports.values().count(report => is_rumor(report, since) and report.condition is :blocked)
}

// Whatever the cutoff, `later` has no more witnesses than `earlier`, with those who are overtaken,
// and wasn't last seen any later.
pub spec fn is_no_surer(later: Reports, earlier: Reports) -> Bool {
  every since: Moment {
    every was: Summary {
      every now: Summary {
        if sums_up(was, earlier, since) and sums_up(now, later, since) { gains_nothing(was, now) }
      }
    }
  }
}

pub spec fn gains_nothing(was: Summary, now: Summary) -> Bool {
  now.saw_passable + now.saw_blocked + now.overtaken_count
      <= was.saw_passable + was.saw_blocked + was.overtaken_count
    and if now.last_seen_at is some(at) { was.last_seen_at is some(was_at) and at <= was_at }
}
