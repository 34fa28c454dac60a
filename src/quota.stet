// The limit on how much one person may post. It's counted from the saved reports, in the change
// that adds one, so neither a race nor a restart can get past it.
import ./state { ReportTable }

pub const max_reports = 1000
pub const period = 24h

// Returns the keys of someone's reports that were posted after `since`, oldest first.
pub fn posted_after(reports: ReportTable, author_id: Text, since: Moment) -> List<(Text, Int)> {
  claim result.all_distinct(key => key)
  claim every key: (Text, Int) {
    result.has(key)
      == (reports.row(key) is some(it) and it.author_id == author_id and it.posted_at > since)
  }

  reports.all_by(it => it.posted).under(author_id).after((author_id, since)).keys()
}
