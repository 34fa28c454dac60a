// Finds reports by the words that were typed with them.
import server/backend { Now, User }
import ../share/searching
import ../share/terms { Condition }
import ./access
import ./account
import ./contact
import ./naming { name_key }
import ./rows { Basis, Report, Reports }
import ./state { State }
import ./tracing
import ./trail { Mark }

const max_listed = 20

// `note` and `lead` are only given if they matched. A reason that matched is in the mark.
pub data Hit {
  place_id: Text,
  place_name: Text,
  number: Int,
  author: Text,
  posted_at: Moment,
  basis: Basis,
  condition: Condition,
  teller: Text?,  // The author of the report that this one rests on.
  mark: Mark?,
  note: Text?,
  lead: Text?,
}

pub data Found { report_count: Int, place_count: Int, latest: List<Hit>, as_of: Moment }

export query find_reports(user: User, db: State, now: Now, typed: Text) -> Found {
  var found = Found { report_count: 0, place_count: 0, latest: [], as_of: contact.as_of(now) }
  if not searching.is_long_enough(typed) { return found }

  wanted = name_key(typed)
  for (place_id, place) in access.places(db, user) {
    reports = access.reports(db, user, place_id)
    leads = access.leads(db, user, place_id, reports.keys())
    numbers = reports.keys().filter(it => is_match(reports[it], leads.get(it), wanted))
    if numbers.is_empty() { continue }
    found.report_count += numbers.size
    found.place_count += 1

    // No others of this place's can be among the latest, so those needn't be traced.
    for number in first_few(numbers.sorted_by(it => (reports[it].posted_at, it)).reversed()) {
      found.latest.push(
        hit(db, place_id, place.details.name, reports, number, leads.get(number), wanted)
      )
    }
  }

  found.latest = first_few(found.latest.sorted_by(it => (it.posted_at, it.number)).reversed())
  found
}

fn first_few<T: Owned + Copy>(items: [T]) -> List<T> { items[..min(items.size, max_listed)] }

fn is_match(report: Report, lead: Text?, wanted: Str) -> Bool {
  has_words(report.note, wanted)
    or (lead is some(text) and has_words(text, wanted))
    or (report.retraction is some(retraction) and has_words(retraction.reason, wanted))
}

fn has_words(text: Str, wanted: Str) -> Bool { name_key(text).contains(wanted) }

fn hit(
  db: State,
  place_id: Text,
  place_name: Text,
  reports: Reports,
  number: Int,
  lead: Text?,
  wanted: Str,
) -> Hit {
  report = reports[number]
  cause = tracing.lineage(reports, number).first_where(it => reports[it].retraction is not none)
  Hit {
    place_id,
    place_name,
    number,
    author: account.name_of(db, report.author_id),
    posted_at: report.posted_at,
    basis: report.basis,
    condition: report.condition,
    teller: report.source().map(source => account.name_of(db, reports[source].author_id)),
    mark: cause.map(it => trail.mark(db, reports, it)),
    note: if has_words(report.note, wanted) { report.note } else { none },
    lead: if lead is some(text) and has_words(text, wanted) { text } else { none },
  }
}
