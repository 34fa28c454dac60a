// Finds reports by the words that were typed with them.
import server/backend { Now, User }
import ../share/searching
import ../share/terms { Condition }
import ./access { Leads }
import ./account
import ./contact
import ./descent
import ./naming { name_key }
import ./rows { Basis, Report, Reports }
import ./state { State }
import ./tracing
import ./trail { Mark }

const max_listed = 20

// `note` and `lead` are only given if they matched. A reason that matched is in the mark.
pub data Hit {
  place_id: Text,
  place_name: Text,
  number: Int,
  author: Text,
  posted_at: Moment,
  basis: Basis,
  condition: Condition,
  teller: Text?,  // The author of the report that this one rests on.
  mark: Mark?,
  note: Text?,
  lead: Text?,
}

pub data Found { report_count: Int, place_count: Int, latest: List<Hit>, as_of: Moment }

export query find_reports(user: User, db: State, now: Now, typed: Text) -> Found {
  claim succeeds and is_sound(db, result)

  as_of = contact.as_of(now)
  if not searching.is_long_enough(typed) {
    return Found { report_count: 0, place_count: 0, latest: [], as_of }
  }

  find_everywhere(db, user, access.all_leads(db, user), name_key(typed), as_of)
}

fn find_everywhere(db: State, user: User, leads: Leads, wanted: Str, as_of: Moment) -> Found {
  claim is_sound(db, result)

  places = access.places(db, user)
  var report_count = 0, place_count = 0, hits = List<Hit>()
  for at, (place_id, place) in places {
    invariant min(hits.size, 20) == min(report_count, 20) and has_no_repeat(hits)
    invariant every it in hits {
      is_true_hit(db, it) and any i in 0..at { places[i].0 == it.place_id }
    }

    (count, latest) = find_at_place(db, user, place_id, place.details.name, leads, wanted)
    report_count += count
    if count > 0 { place_count += 1 }
    hits.extend(latest)
  }

  latest = last_first(hits.sorted_by(it => (it.posted_at, it.number)))
  Found { report_count, place_count, latest, as_of }
}

// Returns how many match, and the latest of them. No others can be listed, so they aren't traced.
fn find_at_place(
  db: State,
  user: User,
  place_id: Text,
  place_name: Text,
  leads: Leads,
  wanted: Str,
) -> (Int, List<Hit>) {
  claim result.1.size == min(result.0, 20) and has_no_repeat(result.1)
  claim every it in result.1 { it.place_id == place_id and is_true_hit(db, it) }

  reports = access.reports(db, user, place_id)
  numbers = reports.keys().filter(it => is_match(reports[it], leads.get((place_id, it)), wanted))
  by_time = numbers.sorted_by(it => (reports[it].posted_at, it))
  prove numbers.all_distinct(it => it)
  proof permutation_distinct(numbers, by_time, it => it)
  latest = last_first(by_time)
  prove latest.all_distinct(it => it)
  hits =
    latest.map(it => hit(db, place_id, place_name, reports, it, leads.get((place_id, it)), wanted))
  prove every i, it in latest { hits[i].number == it }
  (numbers.size, hits)
}

// Returns as many as are listed, from the end.
fn last_first<T: Owned + Copy>(items: [T]) -> List<T> {
  items[max(items.size - max_listed, 0)..].reversed()
}

fn is_match(report: Report, lead: Text?, wanted: Str) -> Bool {
  has_words(report.note, wanted)
    or (lead is some(text) and has_words(text, wanted))
    or (report.retraction is some(retraction) and has_words(retraction.reason, wanted))
}

fn has_words(text: Str, wanted: Str) -> Bool { name_key(text).contains(wanted) }

fn hit(
  db: State,
  place_id: Text,
  place_name: Text,
  reports: Reports,
  number: Int,
  lead: Text?,
  wanted: Str,
) -> Hit {
  proved require descent.are_saved_at(db, place_id, reports)
  claim result.place_id == place_id and result.number == number and is_true_hit(db, result)

  (report, tellers) = (reports[number], tracing.lineage(reports, number))
  proof descent.lineage_is_exact(db, place_id, tellers)
  cause = tellers.first_where(it => reports[it].retraction is not none)
  Hit {
    place_id,
    place_name,
    number,
    author: account.name_of(db, report.author_id),
    posted_at: report.posted_at,
    basis: report.basis,
    condition: report.condition,
    teller: report.source().map(source => account.name_of(db, reports[source].author_id)),
    mark: cause.map(it => trail.mark(db, reports, it)),
    note: if has_words(report.note, wanted) { report.note } else { none },
    lead: if lead is some(text) and has_words(text, wanted) { text } else { none },
  }
}

// ## The terms of the claims above

spec fn is_sound(db: State, found: Found) -> Bool {
  found.latest.size == min(found.report_count, 20)
    and has_no_repeat(found.latest)
    and every it in found.latest { is_true_hit(db, it) }
}

// It's a saved report as it was posted, and is marked just if it comes from a retraction.
spec fn is_true_hit(db: State, shown: Hit) -> Bool {
  report = descent.report_at(db, shown.place_id, shown.number) else return false
  shown.basis == report.basis
    and shown.condition == report.condition
    and shown.posted_at == report.posted_at
    and descent.is_true_mark(db, shown.place_id, shown.number, shown.mark?.number)
}

spec fn has_no_repeat(hits: [Hit]) -> Bool { hits.all_distinct(it => (it.place_id, it.number)) }
