// Shows that counting a verdict's sightings is the same as counting witnesses among the reports.
part of verdict

pub proof fn counts_each_witness_once(assessed: Verdict, reports: Reports, condition: Condition) {
  require assessed.is_on(reports)
  claim assessed.count_of(condition)
    == evidence.witness_count(reports, assessed.stale_before, condition)

  (sightings, since) = (assessed.sightings.values(), assessed.stale_before)
  counted = sightings.filter(it => it.is_current(since) and it.condition == condition)
  numbers = reports.keys().filter(number => evidence.counts_for(reports, number, since, condition))
  prove counted.all_distinct(it => it.number) by { prove sightings.all_distinct(it => it.number) }
  prove numbers.all_distinct(number => number)
  prove every it in counted { numbers.has(it.number) } by {
    has_its_standing(assessed, reports, it)
  }

  prove every number in numbers {
    any it in counted { it.number == number }
  } by {
    lists_each_word(assessed, reports)
    prove reports.get(number) is some(report)
      and assessed.sightings.get(report.author_id) is some(kept)
      and kept.number == number
      and counted.has(kept)
  }

  pairs_off(counted, numbers)
}

pub proof fn counts_each_overtaken_once(assessed: Verdict, reports: Reports) {
  require assessed.is_on(reports)
  claim overtaken_since(assessed.sightings, assessed.stale_before)
    == evidence.overtaken_count(reports, assessed.stale_before)

  (sightings, since) = (assessed.sightings.values(), assessed.stale_before)
  counted = sightings.filter(it => it.counts_as_overtaken(since))
  numbers = reports.keys().filter(number => evidence.counts_as_overtaken(reports, number, since))
  prove counted.all_distinct(it => it.number) by { prove sightings.all_distinct(it => it.number) }
  prove numbers.all_distinct(number => number)
  prove every it in counted { numbers.has(it.number) } by {
    has_its_standing(assessed, reports, it)
  }

  prove every number in numbers {
    any it in counted { it.number == number }
  } by {
    lists_each_word(assessed, reports)
    prove reports.get(number) is some(report)
      and assessed.sightings.get(report.author_id) is some(kept)
      and kept.number == number
      and counted.has(kept)
  }

  pairs_off(counted, numbers)
}

proof fn has_its_standing(assessed: Verdict, reports: Reports, sighting: Sighting) {
  require assessed.is_on(reports) and assessed.sightings.values().has(sighting)
  claim reports.keys().has(sighting.number)
  claim evidence.counts_for(reports, sighting.number, assessed.stale_before, sighting.condition)
    == sighting.is_current(assessed.stale_before)
  claim evidence.counts_as_overtaken(reports, sighting.number, assessed.stale_before)
    == sighting.counts_as_overtaken(assessed.stale_before)
}

proof fn pairs_off(sightings: [Sighting], numbers: [Int]) {
  require sightings.all_distinct(it => it.number) and numbers.all_distinct(number => number)
  require every it in sightings { numbers.has(it.number) }
  require every number in numbers {
    any it in sightings { it.number == number }
  }

  claim sightings.size == numbers.size

  pigeonhole(sightings, it => it.number, numbers)
  pigeonhole(numbers, number => number, sightings.map(it => it.number))
}

pub proof fn lists_each_word(assessed: Verdict, reports: Reports) {
  require assessed.is_on(reports)
  claim every number, report in reports {
    evidence.is_word(reports, number, report)
      == (assessed.sightings.get(report.author_id)?.number == number)
  }
}

pub proof fn newest_is_last_seen(assessed: Verdict, reports: Reports, newest: Sighting?) {
  require assessed.is_on(reports) and assessed.is_newest(newest)
  claim evidence.is_last_seen(reports, newest?.seen_at, newest?.condition)

  lists_each_word(assessed, reports)
}

pub proof fn newest_counts_if_any_does(assessed: Verdict, reports: Reports, newest: Sighting?) {
  require assessed.is_on(reports) and assessed.is_newest(newest)
  claim (newest is some(it) and assessed.count_of(it.condition) > 0)
    or (assessed.count_of(:passable) == 0
      and assessed.count_of(:blocked) == 0
      and overtaken_since(assessed.sightings, assessed.stale_before) == 0)

  // Nothing was seen after the newest sighting, so nothing overtakes it.
  prove newest?.overtaken_by is none
}

// Each firsthand report in `later` is in `earlier` too, just as it was.
pub spec fn adds_no_sighting(later: Reports, earlier: Reports) -> Bool {
  every number, report in later {
    if firsthand_at(report) is not none { earlier.get(number) == report }
  }
}

pub proof fn fewer_sightings_are_no_surer(later: Reports, earlier: Reports) {
  require adds_no_sighting(later, earlier)
  claim evidence.is_no_surer(later, earlier)

  prove every since: Moment {
    every was: Summary {
      every now: Summary {
        if evidence.sums_up(was, earlier, since) and evidence.sums_up(now, later, since) {
          evidence.gains_nothing(was, now)
        }
      }
    }
  } by {
    has_no_more_witnesses(later, earlier, since)
  }
}

proof fn has_no_more_witnesses(later: Reports, earlier: Reports, since: Moment) {
  require adds_no_sighting(later, earlier)
  claim evidence.witness_count(later, since, :passable)
      + evidence.witness_count(later, since, :blocked)
      + evidence.overtaken_count(later, since)
    <= evidence.witness_count(earlier, since, :passable)
      + evidence.witness_count(earlier, since, :blocked)
      + evidence.overtaken_count(earlier, since)

  (now, was) = (assess(later, since), assess(earlier, since))
  counts_each_witness_once(now, later, :passable)
  counts_each_witness_once(now, later, :blocked)
  counts_each_witness_once(was, earlier, :passable)
  counts_each_witness_once(was, earlier, :blocked)
  counts_each_overtaken_once(now, later)
  counts_each_overtaken_once(was, earlier)
  prove every witness_id, it in now.sightings {
    was.sightings.get(witness_id) is some(kept) and kept.seen_at >= it.seen_at
  } by {
    prove earlier.get(it.number) is some(report) and is_covered(was.sightings, it.number, report)
  }

  older_words_count_less(now.sightings, was.sightings, since)
}

proof fn older_words_count_less(now: Map<Text, Sighting>, was: Map<Text, Sighting>, since: Moment) {
  require every witness_id, it in now {
    was.get(witness_id) is some(kept) and kept.seen_at >= it.seen_at
  }

  claim count_since(now, since, :passable)
      + count_since(now, since, :blocked)
      + overtaken_since(now, since)
    <= count_since(was, since, :passable)
      + count_since(was, since, :blocked)
      + overtaken_since(was, since)

  left = now.keys().filter(id => now.get(id) is some(it) and it.seen_at >= since)
  counted = was.keys().filter(id => was.get(id) is some(it) and it.seen_at >= since)
  prove left.size == now.values().count(it => it.seen_at >= since)
  prove counted.size == was.values().count(it => it.seen_at >= since)
  counts_add_up(now.values(), since)
  counts_add_up(was.values(), since)
  prove left.all_distinct(id => id) by { prove now.keys().all_distinct(id => id) }
  prove every id in left { counted.has(id) }
  pigeonhole(left, id => id, counted)
}

proof fn counts_add_up(sightings: [Sighting], since: Moment) {
  claim sightings.count(it => it.seen_at >= since)
    == sightings.count(it => it.is_current(since) and it.condition == :passable)
      + sightings.count(it => it.is_current(since) and it.condition == :blocked)
      + sightings.count(it => it.counts_as_overtaken(since))

  if sightings.size > 0 { counts_add_up(sightings[1..], since) }
}
