// Finds reports by the words that were typed with them.
import server/backend { Now, User }
import ../share/searching
import ../share/terms { Condition }
import ./access { Leads }
import ./contact
import ./descent
import ./dossier { Dossier, Mark }
import ./naming { name_key }
import ./rows { Basis }
import ./state { State }
import ./tracing

const max_listed = 20

// `note` and `lead` are only given if they matched. A reason that matched is in the mark.
pub data Hit {
  place_id: Text,
  place_name: Text,
  number: Int,
  author: Text,
  posted_at: Moment,
  basis: Basis,
  condition: Condition,
  teller: Text?,  // The author of the report that this one rests on.
  mark: Mark?,
  note: Text?,
  lead: Text?,
}

pub data Found { report_count: Int, place_count: Int, latest: List<Hit>, as_of: Moment }

export query find_reports(user: User, db: State, now: Now, typed: Text) -> Found {
  claim succeeds and is_sound(db, result)

  as_of = contact.as_of(now)
  if not searching.is_long_enough(typed) {
    return Found { report_count: 0, place_count: 0, latest: [], as_of }
  }

  search = Search { wanted: name_key(typed), leads: access.all_leads(db, user) }
  search.find_everywhere(db, user, as_of)
}

// `leads` has just those that the reader may see.
data Search { wanted: Text, leads: Leads }

fn Search.find_everywhere(self, db: State, user: User, as_of: Moment) -> Found {
  claim is_sound(db, result)

  places = access.places(db, user)
  var report_count = 0, place_count = 0, hits = List<Hit>()
  for at, (place_id, place) in places {
    invariant min(hits.size, 20) == min(report_count, 20) and has_no_repeat(hits)
    invariant every it in hits {
      is_true_hit(db, it) and any i in 0..at { places[i].0 == it.place_id }
    }

    here = Dossier { place_id, place, reports: access.reports(db, user, place_id) }
    (count, latest) = @find_at_place(db, here)
    report_count += count
    if count > 0 { place_count += 1 }
    hits.extend(latest)
  }

  latest = last_first(hits.sorted_by(it => (it.posted_at, it.number)))
  Found { report_count, place_count, latest, as_of }
}

// Returns how many match, and the latest of them. No others can be listed, so they aren't traced.
fn Search.find_at_place(self, db: State, here: Dossier) -> (Int, List<Hit>) {
  proved require descent.are_saved_at(db, here.place_id, here.reports)
  claim result.1.size == min(result.0, 20) and has_no_repeat(result.1)
  claim every it in result.1 { it.place_id == here.place_id and is_true_hit(db, it) }

  numbers = here.reports.keys().filter(it => @is_match(here, it))
  by_time = numbers.sorted_by(it => (here.reports[it].posted_at, it))
  prove numbers.all_distinct(it => it)
  proof permutation_distinct(numbers, by_time, it => it)
  latest = last_first(by_time)
  prove latest.all_distinct(it => it)
  hits = latest.map(it => @hit(db, here, it))
  prove every i, it in latest { hits[i].number == it }
  (numbers.size, hits)
}

// Returns as many as are listed, from the end.
fn last_first<T: Owned + Copy>(items: [T]) -> List<T> {
  items[max(items.size - max_listed, 0)..].reversed()
}

fn Search.is_match(self, here: Dossier, number: Int) -> Bool {
  report = here.reports[number]
  @is_in(report.note)
    or @matching_lead(here, number) is not none
    or (report.retraction is some(retraction) and @is_in(retraction.reason))
}

fn Search.is_in(self, text: Str) -> Bool { name_key(text).contains(@wanted) }

fn Search.matching_lead(self, here: Dossier, number: Int) -> Text? {
  lead = try @leads.get((here.place_id, number))
  if @is_in(lead) { lead } else { none }
}

fn Search.hit(self, db: State, here: Dossier, number: Int) -> Hit {
  proved require descent.are_saved_at(db, here.place_id, here.reports)
  claim result.place_id == here.place_id and result.number == number and is_true_hit(db, result)

  (report, tellers) = (here.reports[number], tracing.lineage(here.reports, number))
  proof descent.lineage_is_exact(db, here.place_id, tellers)
  cause = tellers.first_where(it => here.reports[it].retraction is not none)
  Hit {
    place_id: here.place_id,
    place_name: here.place.details.name,
    number,
    author: here.author_name(db, number),
    posted_at: report.posted_at,
    basis: report.basis,
    condition: report.condition,
    teller: here.teller_name(db, number),
    mark: cause.map(it => here.mark(db, it)),
    note: if @is_in(report.note) { report.note } else { none },
    lead: @matching_lead(here, number),
  }
}

// ## The terms of the claims above

spec fn is_sound(db: State, found: Found) -> Bool {
  found.latest.size == min(found.report_count, 20)
    and has_no_repeat(found.latest)
    and every it in found.latest { is_true_hit(db, it) }
}

// It's a saved report as it was posted, and is marked just if it comes from a retraction.
spec fn is_true_hit(db: State, shown: Hit) -> Bool {
  report = descent.report_at(db, shown.place_id, shown.number) else return false
  shown.basis == report.basis
    and shown.condition == report.condition
    and shown.posted_at == report.posted_at
    and descent.is_true_mark(db, shown.place_id, shown.number, shown.mark?.number)
}

spec fn has_no_repeat(hits: [Hit]) -> Bool { hits.all_distinct(it => (it.place_id, it.number)) }
