// The limit on how much one person may post. It's counted from the saved reports, in the change
// that adds one, so neither a race nor a restart can get past it.
import ../share/over_quota { max_reports }
import ./state { ReportTable }

const period = 24h

pub fn check_room(reports: ReportTable, author_id: Text, now: Moment) {
  claim succeeds == (posted_after(reports, author_id, now - 24h).size < 1000)

  recent = posted_after(reports, author_id, now - period)
  if recent.size < max_reports { return }

  // An earlier release may have let them post more, and those have to age too.
  blocking = reports.get(recent[recent.size - max_reports]) else panic("it was just listed")
  room_at = blocking.posted_at + period
  fail over_quota.refusal(room_at, "{room_at}")
}

// Returns the keys of someone's reports that were posted after `since`, oldest first.
pub fn posted_after(reports: ReportTable, author_id: Text, since: Moment) -> List<(Text, Int)> {
  claim result.all_distinct(key => key)
  claim every key: (Text, Int) {
    result.has(key)
      == (reports.row(key) is some(it) and it.author_id == author_id and it.posted_at > since)
  }

  // An index may list a row twice, for all that the prover knows.
  keys = reports.all_by(it => it.posted).after((author_id, since)).through(author_id).keys()
  prove every key: (Text, Int) {
    keys.has(key)
      == (reports.row(key) is some(it) and it.author_id == author_id and it.posted_at > since)
  }

  Set.of(keys).into_list()
}

pub proof fn one_more_at_most(
  before: ReportTable,
  after: ReportTable,
  added: (Text, Int),
  author_id: Text,
  since: Moment,
) {
  require after.differs_only_at(before, added)
  claim posted_after(after, author_id, since).size
    <= posted_after(before, author_id, since).size + 1

  pigeonhole(
    posted_after(after, author_id, since),
    key => key,
    posted_after(before, author_id, since) + [added],
  )
}
