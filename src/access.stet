// Who may see and do what. Queries and mutations get their rows from these functions, and don't
// test the user themselves. Each takes a User, which only someone who is signed in has.
import calls
import server/backend { User }
import server/private_rows
import ./answers { ReportKey }
import ./descent
import ./quota
import ./roles
import ./rows { Correction, Lead, LinkChange, Place, Report, Reports }
import ./state { State }

pub fn is_coordinator(user: User) -> Bool { user.role >= roles.rank(:coordinator) }

pub fn check_coordinator(user: User) {
  if not is_coordinator(user) { fail calls.forbidden("Only a coordinator can do that.") }
}

// Everyone on the team sees every place.
pub fn places(db: State, _user: User) -> List<(Text, Place)> { db.places.all().to_list() }

pub fn place(db: State, _user: User, id: Str) -> Place {
  db.places.get(id) else fail calls.not_found("There's no such place.")
}

pub fn place_to_manage(db: State, user: User, id: Str) -> Place {
  check_coordinator(user)
  place(db, user, id)
}

pub fn check_takes_reports(db: State, user: User, place_id: Str) {
  if place(db, user, place_id).is_archived {
    fail calls.invalid("A coordinator has archived this place, so it takes no new reports.")
  }
}

// Everyone on the team sees every report.
pub fn reports(db: State, _user: User, place_id: Str) -> Reports {
  claim descent.are_saved_at(db, place_id, result)
  claim result.size <= db.reports.count_in(:under(place_id))

  db.reports_at(place_id)
}

pub fn report(db: State, _user: User, place_id: Str, number: Int) -> Report {
  db.reports.get((place_id, number)) else fail calls.not_found("There's no such report.")
}

pub fn is_author(user: User, posted: Report) -> Bool { posted.author_id == user.id }

pub fn check_own_report(db: State, user: User, place_id: Str, number: Int) {
  if not is_author(user, report(db, user, place_id, number)) {
    fail calls.forbidden("That isn't your report.")
  }
}

pub fn report_to_retell(db: State, user: User, place_id: Str, number: Int) -> Report {
  found = report(db, user, place_id, number)
  if is_author(user, found) { fail calls.invalid("That's your own report.") }
  found
}

// A role makes no difference here. Nobody can take back another's words.
pub fn report_to_retract(db: State, user: User, place_id: Str, number: Int) -> Report {
  found = report(db, user, place_id, number)
  if not is_author(user, found) {
    fail calls.forbidden("Only the person who posted a report can take it back.")
  }

  found
}

// Returns all of a place's reports, once it's sure that those with these numbers are among them.
pub fn reports_to_link(db: State, user: User, place_id: Str, numbers: [Int]) -> Reports {
  check_coordinator(user)
  for number in numbers { _ = report(db, user, place_id, number) }
  reports(db, user, place_id)
}

// A link can discount a witness, so everyone on the team sees who made it.
pub fn link_changes(db: State, _user: User, place_id: Str) -> List<LinkChange> {
  db.link_changes.all().under(place_id).values()
}

pub fn check_own_link(db: State, user: User, place_id: Str, line: Int) {
  change = db.link_changes.get((place_id, line)) else fail calls.not_found("There's no such link.")
  check_own_report(db, user, place_id, change.number)
}

pub fn has_dismissed_link(db: State, user: User, place_id: Str, line: Int) -> Bool {
  db.dismissed_links.has((user.id, place_id, line))
}

// Returns none if the report has no lead, and also if this user may not see it.
pub fn lead(db: State, user: User, place_id: Text, number: Int) -> Text? {
  claim if result is not none {
    user.role >= roles.rank(:coordinator) or db.leads.row((place_id, number))?.owner == user.id
  }

  stored = try db.leads.get((place_id, number))
  if stored.owner != user.id and not is_coordinator(user) { return none }
  stored.read(private_rows.read_as(stored.owner))?.contact
}

// Returns those of these reports' leads that this user may see, by number.
pub fn leads(db: State, user: User, place_id: Text, numbers: [Int]) -> Map<Int, Text> {
  by_key(numbers.map(number => (number, lead(db, user, place_id, number))))
}

pub type Leads = Map<(Text, Int), Text>  // by place id and number

// Returns every lead that this user may see.
pub fn all_leads(db: State, user: User) -> Leads {
  by_key(db.reports.all().keys().map(key => (key, lead(db, user, key.0, key.1))))
}

fn by_key<K: Key + Owned + Copy>(found: [(K, Text?)]) -> Map<K, Text> {
  var contacts = Map<K, Text>()
  for (key, contact) in found { contacts[key] = contact else continue }
  contacts
}

pub fn places_reported_on(db: State, user: User) -> List<Text> {
  keys = db.reports.all_with_key(it => it.author, user.id).keys()
  Set.of(keys.map(key => key.0)).into_list()
}

pub fn places_reported_on_after(db: State, user: User, since: Moment) -> List<Text> {
  Set.of(quota.posted_after(db.reports, user.id, since).map(key => key.0)).into_list().sorted()
}

pub fn has_told_of_change(db: State, user: User, place_id: Str, number: Int) -> Bool {
  db.told_of_change.has((user.id, place_id, number))
}

pub fn changes_told(db: State, user: User) -> List<(ReportKey, Moment)> {
  db.told_of_change.all().under(user.id).to_list()
}

pub fn has_told_of_undone(db: State, user: User, place_id: Str, number: Int) -> Bool {
  db.told_of_undone.has((user.id, place_id, number))
}

pub fn correction(db: State, user: User, place_id: Str, number: Int) -> Correction? {
  db.corrected.get((user.id, place_id, number))
}
