// What it means for one saved report to rest on another, however indirectly. Only proofs use this,
// so the claims that are written with it share no walk with the code.
part proofs/descent

import ./rows { Report, Reports }
import ./state { State }
import ./tracing { Telling }

pub spec fn report_at(db: State, place_id: Text, number: Int) -> Report? {
  // A proof's numbers have no limit, but a key's do.
  if Int.min_value() <= number <= Int.max_value() {
    db.reports.row((place_id, number))
  } else {
    none
  }
}

pub spec fn are_saved_at(db: State, place_id: Text, reports: Reports) -> Bool {
  every number: Int { reports.get(number) == report_at(db, place_id, number) }
}

pub spec fn source_of(db: State, place_id: Text, number: Int) -> Int? {
  report_at(db, place_id, number)?.source()
}

// Returns the report that's this many tellings back, or none if the story isn't that long.
pub spec fn teller_at(db: State, place_id: Text, number: Int, steps: Int) -> Int? {
  if steps <= 0 { return number }
  teller_at(db, place_id, try source_of(db, place_id, number), steps - 1)
}

pub spec data Steps { count: Int }

pub spec fn rests_on(db: State, place_id: Text, number: Int, teller: Int) -> Bool {
  any steps: Steps {
    steps.count > 0 and teller_at(db, place_id, number, steps.count) == teller
  }
}

// This is also true of the report itself.
pub spec fn comes_from(db: State, place_id: Text, number: Int, teller: Int) -> Bool {
  number == teller or rests_on(db, place_id, number, teller)
}

pub spec fn begins_with(db: State, place_id: Text, number: Int, origin: Int) -> Bool {
  comes_from(db, place_id, number, origin) and source_of(db, place_id, origin) is none
}

pub spec fn is_retracted(db: State, place_id: Text, number: Int) -> Bool {
  report_at(db, place_id, number)?.retraction is not none
}

// A mark names a retraction that the report comes from, and an unmarked report comes from none.
pub spec fn is_true_mark(db: State, place_id: Text, number: Int, mark: Int?) -> Bool {
  if mark is some(cause) {
    return comes_from(db, place_id, number, cause) and is_retracted(db, place_id, cause)
  }

  every teller: Int {
    not (comes_from(db, place_id, number, teller) and is_retracted(db, place_id, teller))
  }
}

// Nothing that `source` comes from was seen after a report that comes from `number` was posted.
pub spec fn is_in_order(db: State, place_id: Text, number: Int, source: Int) -> Bool {
  every teller: Int {
    every listener: Int {
      if comes_from(db, place_id, source, teller)
          and comes_from(db, place_id, listener, number)
          and report_at(db, place_id, teller)?.basis is some(:saw(at))
          and report_at(db, place_id, listener) is some(report) {
        at <= report.posted_at
      }
    }
  }
}

// The report has no source yet, says what `source` does, and could have come from it.
pub spec fn is_possible_link(db: State, place_id: Text, number: Int, source: Int) -> Bool {
  report = report_at(db, place_id, number) else return false
  report.source() is none
    and report_at(db, place_id, source)?.condition == report.condition
    and not comes_from(db, place_id, source, number)
    and is_in_order(db, place_id, number, source)
}

pub spec fn has_origin(db: State, place_id: Text, number: Int) -> Bool {
  any steps: Steps { teller_at(db, place_id, number, steps.count) is none }
}

// The report's story begins within as many steps as there are reports, and is in order.
pub spec fn is_sound_link(db: State, place_id: Text, number: Int, source: Int) -> Bool {
  has_origin(db, place_id, number)
    and teller_at(db, place_id, number, db.reports.count_in(:under(place_id)) + 1) is none
    and is_in_order(db, place_id, number, source)
}

pub spec fn is_report_traceable(db: State, place_id: Text, number: Int) -> Bool {
  source = source_of(db, place_id, number) else return true
  report_at(db, place_id, source) is not none and has_origin(db, place_id, number)
}

// Every report leads back to one that began its story, by way of reports that are there.
pub spec fn is_traceable(db: State) -> Bool {
  every place_id: Text {
    every number: Int { is_report_traceable(db, place_id, number) }
  }
}

pub proof fn new_state_is_traceable() { claim is_traceable(State {}) }

// A report isn't removed, and only gains a source that was already there. If the report was too,
// it still has an origin.
pub spec fn changes_safely(before: State, after: State, place_id: Text, number: Int) -> Bool {
  is_old = report_at(before, place_id, number) is not none
  if is_old and report_at(after, place_id, number) is none { return false }
  source = source_of(after, place_id, number) else return true
  if source_of(before, place_id, number) == source { return true }
  report_at(before, place_id, source) is not none
    and (not is_old or has_origin(after, place_id, number))
}

pub spec fn is_safe_change(before: State, after: State) -> Bool {
  every place_id: Text {
    every number: Int { changes_safely(before, after, place_id, number) }
  }
}

pub proof fn safe_change_stays_traceable(before: State, after: State) {
  claim if is_traceable(before) and is_safe_change(before, after) { is_traceable(after) }

  if not is_traceable(before) or not is_safe_change(before, after) { return }
  prove every place_id: Text {
    every number: Int { is_report_traceable(after, place_id, number) }
  } by {
    report_stays_traceable(before, after, place_id, number)
  }
}

pub proof fn nothing_rests_on_itself(db: State, place_id: Text, number: Int) {
  require is_traceable(db)
  claim not rests_on(db, place_id, number, number)

  prove every lap: Steps {
    if lap.count > 0 and teller_at(db, place_id, number, lap.count) == number {
      every walk: Steps { teller_at(db, place_id, number, walk.count) is not none }
    }
  } by {
    prove every walk: Steps { teller_at(db, place_id, number, walk.count) is not none } by {
      circle_never_ends(db, place_id, number, lap.count, walk.count)
    }
  }
}
