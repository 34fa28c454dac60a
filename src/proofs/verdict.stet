// Shows that counting a verdict's sightings is the same as counting witnesses among the reports.
part of verdict

pub proof fn counts_each_witness_once(assessed: Verdict, reports: Reports, condition: Condition) {
  require assessed.is_on(reports)
  claim assessed.count_of(condition)
    == evidence.witness_count(reports, assessed.stale_before, condition)

  (sightings, since) = (assessed.sightings.values(), assessed.stale_before)
  counted = sightings.filter(it => it.seen_at >= since and it.condition == condition)
  numbers = reports.keys().filter(number => evidence.counts_for(reports, number, since, condition))
  prove counted.all_distinct(it => it.number) by { prove sightings.all_distinct(it => it.number) }
  prove numbers.all_distinct(number => number)
  prove every it in counted { numbers.has(it.number) } by { lists_each_word(assessed, reports) }
  prove every number in numbers {
    any it in counted { it.number == number }
  } by {
    lists_each_word(assessed, reports)
    prove reports.get(number) is some(report)
      and assessed.sightings.get(report.author_id) is some(kept)
      and kept.number == number
      and counted.has(kept)
  }

  pairs_off(counted, numbers)
}

proof fn pairs_off(sightings: [Sighting], numbers: [Int]) {
  require sightings.all_distinct(it => it.number) and numbers.all_distinct(number => number)
  require every it in sightings { numbers.has(it.number) }
  require every number in numbers {
    any it in sightings { it.number == number }
  }

  claim sightings.size == numbers.size

  pigeonhole(sightings, it => it.number, numbers)
  pigeonhole(numbers, number => number, sightings.map(it => it.number))
}

pub proof fn lists_each_word(assessed: Verdict, reports: Reports) {
  require assessed.is_on(reports)
  claim every number, report in reports {
    evidence.is_word(reports, number, report)
      == (assessed.sightings.get(report.author_id)?.number == number)
  }
}

pub proof fn newest_is_last_seen(assessed: Verdict, reports: Reports, newest: Sighting?) {
  require assessed.is_on(reports) and assessed.is_newest(newest)
  claim evidence.is_last_seen(reports, newest?.seen_at, newest?.condition)

  lists_each_word(assessed, reports)
}
