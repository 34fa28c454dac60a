// The lemmas that the claims about who rests on whom are proved with.
part of descent

proof fn circle_never_ends(db: State, place_id: Text, number: Int, lap: Int, steps: Int) {
  require lap > 0 and teller_at(db, place_id, number, lap) == number
  claim teller_at(db, place_id, number, steps) is not none
  decreases max(steps, 0)

  if steps >= lap {
    steps_add_up(db, place_id, number, lap, steps - lap)
    circle_never_ends(db, place_id, number, lap, steps - lap)
  } else if steps > 0 {
    steps_add_up(db, place_id, number, steps, lap - steps)
  }
}

proof fn steps_add_up(db: State, place_id: Text, number: Int, first: Int, more: Int) {
  require first >= 0 and more >= 0
  claim match teller_at(db, place_id, number, first) {
    some(teller) =>
      teller_at(db, place_id, number, first + more) == teller_at(db, place_id, teller, more)
    none => teller_at(db, place_id, number, first + more) is none
  }

  decreases first

  if first > 0 and source_of(db, place_id, number) is some(source) {
    steps_add_up(db, place_id, source, first - 1, more)
  }
}

proof fn origin_is_at(db: State, place_id: Text, number: Int, steps: Steps) {
  require teller_at(db, place_id, number, steps.count) is none
  claim has_origin(db, place_id, number)
}

proof fn origin_is_inherited(db: State, place_id: Text, number: Int) {
  require if source_of(db, place_id, number) is some(source) { has_origin(db, place_id, source) }
  claim has_origin(db, place_id, number)

  if source_of(db, place_id, number) is some(source) {
    prove every steps: Steps {
      if teller_at(db, place_id, source, steps.count) is none { has_origin(db, place_id, number) }
    } by {
      origin_is_at(db, place_id, number, Steps { count: steps.count + 1 })
    }
  } else {
    origin_is_at(db, place_id, number, Steps { count: 1 })
  }
}

proof fn old_report_keeps_origin(
  before: State,
  after: State,
  place_id: Text,
  number: Int,
  steps: Int,
) {
  require is_traceable(before)
    and every other: Int { changes_safely(before, after, place_id, other) }
  require report_at(before, place_id, number) is not none
  require teller_at(before, place_id, number, steps) is none
  claim has_origin(after, place_id, number)
  decreases max(steps, 0)

  prove changes_safely(before, after, place_id, number)

  if source_of(after, place_id, number) is some(source) {
    if source_of(before, place_id, number) != source { return }
    old_report_keeps_origin(before, after, place_id, source, steps - 1)
  }

  origin_is_inherited(after, place_id, number)
}

proof fn report_stays_traceable(before: State, after: State, place_id: Text, number: Int) {
  require is_traceable(before)
    and every other: Int { changes_safely(before, after, place_id, other) }
  claim is_report_traceable(after, place_id, number)

  source = source_of(after, place_id, number) else return
  prove changes_safely(before, after, place_id, number)
    and changes_safely(before, after, place_id, source)
  prove report_at(before, place_id, source) is not none
  if source_of(before, place_id, source) is none { origin_is_inherited(before, place_id, source) }
  prove has_origin(before, place_id, source)
  prove every steps: Steps {
    if teller_at(before, place_id, source, steps.count) is none {
      has_origin(after, place_id, source)
    }
  } by {
    old_report_keeps_origin(before, after, place_id, source, steps.count)
  }

  origin_is_inherited(after, place_id, number)
}

// A list in which each report's source comes next, and the last has none.
pub spec fn is_lineage(db: State, place_id: Text, lineage: [Int]) -> Bool {
  every i in 0..lineage.size { source_of(db, place_id, lineage[i]) == lineage.get(i + 1) }
}

proof fn lineage_has_each_teller(db: State, place_id: Text, lineage: [Int], from: Int, steps: Int) {
  require is_lineage(db, place_id, lineage) and 0 <= from < lineage.size and steps >= 0
  claim teller_at(db, place_id, lineage[from], steps) == lineage.get(from + steps)
  decreases steps

  if steps > 0 and from + 1 < lineage.size {
    lineage_has_each_teller(db, place_id, lineage, from + 1, steps - 1)
  }
}

proof fn teller_is_at(db: State, place_id: Text, number: Int, steps: Steps) {
  claim if teller_at(db, place_id, number, steps.count) is some(teller) {
    if steps.count > 0 { rests_on(db, place_id, number, teller) } else { teller == number }
  }
}

pub proof fn rests_on_by_source(db: State, place_id: Text, number: Int, teller: Int) {
  claim rests_on(db, place_id, number, teller)
    == (source_of(db, place_id, number) is some(source)
      and comes_from(db, place_id, source, teller))

  source = source_of(db, place_id, number) else return
  teller_is_at(db, place_id, number, Steps { count: 1 })
  prove every steps: Steps {
    if steps.count > 0 and teller_at(db, place_id, number, steps.count) == teller {
      comes_from(db, place_id, source, teller)
    }
  } by {
    teller_is_at(db, place_id, source, Steps { count: steps.count - 1 })
  }

  prove every steps: Steps {
    if steps.count > 0 and teller_at(db, place_id, source, steps.count) == teller {
      rests_on(db, place_id, number, teller)
    }
  } by {
    teller_is_at(db, place_id, number, Steps { count: steps.count + 1 })
  }
}

pub proof fn lineage_is_exact(db: State, place_id: Text, lineage: [Int]) {
  require is_lineage(db, place_id, lineage) and lineage.size > 0
  claim every teller in lineage { comes_from(db, place_id, lineage[0], teller) }
  claim every teller: Int {
    if comes_from(db, place_id, lineage[0], teller) { lineage.has(teller) }
  }

  prove every i in 0..lineage.size { comes_from(db, place_id, lineage[0], lineage[i]) } by {
    lineage_has_each_teller(db, place_id, lineage, 0, i)
    teller_is_at(db, place_id, lineage[0], Steps { count: i })
  }

  prove every steps: Steps {
    if steps.count > 0 {
      teller_at(db, place_id, lineage[0], steps.count) == lineage.get(steps.count)
    }
  } by {
    lineage_has_each_teller(db, place_id, lineage, 0, steps.count)
  }
}

// Whoever was told by a report in the list is in it too.
pub spec fn has_each_listener(db: State, place_id: Text, spread: [Telling]) -> Bool {
  every number: Int {
    if source_of(db, place_id, number) is some(source) and tracing.lists(spread, source) {
      tracing.lists(spread, number)
    }
  }
}

proof fn spread_reaches(db: State, place_id: Text, spread: [Telling], number: Int, steps: Int) {
  require has_each_listener(db, place_id, spread)
  claim if teller_at(db, place_id, number, steps) is some(teller)
      and tracing.lists(spread, teller) {
    tracing.lists(spread, number)
  }

  decreases max(steps, 0)

  if steps > 0 and source_of(db, place_id, number) is some(source) {
    spread_reaches(db, place_id, spread, source, steps - 1)
  }
}

pub proof fn spread_misses_none(db: State, place_id: Text, first: Int, spread: [Telling]) {
  require has_each_listener(db, place_id, spread) and tracing.lists(spread, first)
  claim every number: Int {
    if comes_from(db, place_id, number, first) { tracing.lists(spread, number) }
  }

  prove every number: Int {
    every steps: Steps {
      if teller_at(db, place_id, number, steps.count) == first { tracing.lists(spread, number) }
    }
  } by {
    spread_reaches(db, place_id, spread, number, steps.count)
  }
}

pub proof fn spread_adds_none(
  db: State,
  place_id: Text,
  reports: Reports,
  first: Int,
  spread: [Telling],
) {
  require are_saved_at(db, place_id, reports) and tracing.is_spread(reports, first, spread)
  claim every telling in spread { comes_from(db, place_id, telling.number, first) }

  prove every i in 0..spread.size { comes_from(db, place_id, spread[i].number, first) } by {
    rests_on_by_source(db, place_id, spread[i].number, first)
  }
}

pub proof fn link_is_sound(
  db: State,
  place_id: Text,
  number: Int,
  tellers: [Int],
  spread: [Telling],
  posted_by: Moment,
) {
  require 0 < tellers.size <= db.reports.count_in(:under(place_id))
  require source_of(db, place_id, number) == tellers[0] and is_lineage(db, place_id, tellers)
  require tracing.lists(spread, number) and has_each_listener(db, place_id, spread)
  require every teller in tellers {
    if report_at(db, place_id, teller)?.basis is some(:saw(at)) { at <= posted_by }
  }

  require every telling in spread {
    report_at(db, place_id, telling.number) is some(report) and posted_by <= report.posted_at
  }

  claim is_sound_link(db, place_id, number, tellers[0])

  report_count = db.reports.count_in(:under(place_id))
  lineage_has_each_teller(db, place_id, tellers, 0, report_count)
  origin_is_at(db, place_id, number, Steps { count: report_count + 1 })
  lineage_is_exact(db, place_id, tellers)
  spread_misses_none(db, place_id, number, spread)
}

proof fn mark_is_inherited(db: State, place_id: Text, number: Int, mark: Int?) {
  require if is_retracted(db, place_id, number) {
    mark == number
  } else if source_of(db, place_id, number) is some(source) {
    is_true_mark(db, place_id, source, mark)
  } else {
    mark is none
  }

  claim is_true_mark(db, place_id, number, mark)

  if mark is some(cause) {
    rests_on_by_source(db, place_id, number, cause)
  } else {
    prove every teller: Int {
      not (comes_from(db, place_id, number, teller) and is_retracted(db, place_id, teller))
    } by {
      rests_on_by_source(db, place_id, number, teller)
    }
  }
}

pub proof fn story_has_true_marks(
  db: State,
  place_id: Text,
  reports: Reports,
  marks: Map<Int, Int>,
  origin: Int,
  spread: [Telling],
) {
  require are_saved_at(db, place_id, reports) and tracing.is_spread(reports, origin, spread)
  require tracing.miss_nothing(reports, marks) and tracing.are_handed_down(reports, marks)
  require source_of(db, place_id, origin) is none
  claim every it in spread { is_true_mark(db, place_id, it.number, marks.get(it.number)) }

  prove every i in 0..spread.size {
    is_true_mark(db, place_id, spread[i].number, marks.get(spread[i].number))
  } by {
    mark_is_inherited(db, place_id, spread[i].number, marks.get(spread[i].number))
  }
}
