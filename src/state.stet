// What the server saves, and the rules that it follows. Rows are held in memory, and each change is
// synced to a log on disk before the reply is sent.
import server/members
import server/private_rows { Private }
import server/saved_state
import server/store
import ./roles
import ./rows { Lead, LinkChange, Place, Report }

// A form shows the message that follows each `where`.
pub type UserName = Text
  where not it.is_blank() and it.char_count() <= 100, "Enter a name of up to 100 characters."

pub type State {
  // By user id. Show these to others, and not email addresses.
  pub names: store.Table<Text, UserName> = store.Table(),
  pub places: store.Table<Text, Place> = store.Table(),  // by id

  // By place id and number. Each place numbers its reports from 1.
  pub reports: store.Table<(Text, Int), Report, store.InMemory, ReportIndexes> = store.Table(),

  // By place id, and then in the order that they were made.
  pub link_changes: store.Table<(Text, Int), LinkChange> = store.Table(),
  pub leads: store.Table<(Text, Int), Private<Lead>> = store.Table(),  // by report

  // When a worker said that they'd passed on a retraction, by their id and then their report.
  pub corrected: store.Table<(Text, Text, Int), Moment> = store.Table(),
}

pub State is store.Tables

pub data ReportIndexes { author: store.Index<Text> }

pub ReportIndexes is store.Indexes<(Text, Int), Report> {
  fn add_keys(edit self, _key: (Text, Int), report: Report) { @author.add(report.author_id) }
}

pub const database = saved_state.Database<State>.new()

// Users sign in with an email address that they've shown is theirs. Their session is in a cookie.
pub const store_options: saved_state.Options = saved_state.Options {
  members: members.Options {
    token_transport: :cookie,
    names: :confirmed_emails,
    // So that an admin who leaves can be removed by another. Any admin can then demote or disable
    // the rest, so say that in your README.
    top_role: roles.rank(:admin),
  },
}

pub State is saved_state.Stored {
  keeps_members = true
  keeps_jobs = true
  staff_role = roles.rank(:coordinator)  // The lowest rank for an export that takes `Staff`.

  // This runs after every change, whichever mutation, job or sign-up made it. If a rule is broken,
  // nothing is saved. To add a rule, copy one of these, and test it in state.tests.
  fn rules(before: State, after: State, edit tx: saved_state.Tx) {
    // A new table won't compile until it's listed here. Give it a rule, or write `name: _`.
    State { names, places, reports, link_changes, leads, corrected } = after

    is_coordinator = tx.role >= roles.rank(:coordinator)

    only_own_name = names.all_changes(before.names, (member_id, _, _) => member_id == tx.user_id)
    tx.guard_rule("only a coordinator can set someone else's name", only_own_name or is_coordinator)

    places_are_kept =
      places.all_changes(before.places, (_, _, place) => is_coordinator and place is not none)
    tx.guard_rule("only a coordinator changes a place, and none is removed", places_are_kept)

    is_honest = reports.all_changes(before.reports, (key, old_report, new_report) => {
      old_report is not none
        or (new_report is some(report)
          and report.author_id == tx.user_id
          and report.posted_at == tx.now
          and places.get(key.0)?.is_archived == false)
    })

    tx.guard_rule("a report is posted now, by its author, about a listed place", is_honest)

    is_seen_already = reports.all_new_values(
      before.reports,
      report => report.basis,
      basis => {
        if basis is :saw(at) { at <= tx.now } else { true }
      },
    )
    tx.guard_rule("nothing is seen in the future", is_seen_already)

    posts_are_fixed = reports.all_changes(before.reports, (_, old_report, new_report) => {
      posted = old_report else return true
      new_report is some(report)
        and report
          == Report { ..posted, linked_to: report.linked_to, retraction: report.retraction }
    })

    tx.guard_rule("what was posted is never edited or removed", posts_are_fixed)

    only_own_retractions = reports.all_changes(before.reports, (_, old_report, new_report) => {
      old_report?.retraction == new_report?.retraction
        or (old_report?.retraction is none and old_report?.author_id == tx.user_id)
    })

    tx.guard_rule("only its author retracts a report, and that's for good", only_own_retractions)

    sources_agree = reports.all_changes(before.reports, (key, old_report, new_report) => {
      report = new_report else return true
      source = report.source() else return true
      old_report?.source() == source
        or before.reports.get((key.0, source))?.condition == report.condition
    })

    tx.guard_rule("a report rests on one that's there and says the same", sources_agree)

    has_no_circle = reports.all_changes(before.reports, (key, old_report, new_report) => {
      old_report?.linked_to == new_report?.linked_to or after.has_origin(key.0, key.1)
    })

    tx.guard_rule("no report rests on itself", has_no_circle)

    links_are_recorded = reports.all_changes(before.reports, (key, old_report, new_report) => {
      source = new_report?.linked_to
      if source == old_report?.linked_to { return true }
      change =
        link_changes.get((key.0, before.link_changes.count_under(key.0) + 1)) else return false
      is_coordinator
        and change.coordinator_id == tx.user_id
        and change.number == key.1
        and change.source == source
    })

    tx.guard_rule("only a coordinator links or unlinks, and that's recorded", links_are_recorded)

    record_is_fixed = link_changes.all_old_rows(before.link_changes, _ => false)
    tx.guard_rule("the record of links never changes", record_is_fixed)

    only_own_leads = leads.all_changes(before.leads, (_, old_lead, new_lead) => {
      old_lead is none and new_lead?.owner == tx.user_id
    })

    tx.guard_rule("a lead stays with the worker who wrote it", only_own_leads)

    only_own_corrections =
      corrected.all_changes(before.corrected, (key, _, _) => key.0 == tx.user_id)
    tx.guard_rule("nobody dismisses another's correction", only_own_corrections)
  }
}

// A walk back through a report's sources that takes more steps than there are reports is a circle.
fn State.has_origin(self, place_id: Str, number: Int) -> Bool {
  var teller = number
  for _ in 0..@reports.count_under(place_id) {
    teller = @reports.get((place_id, teller))?.source() else return true
  }

  false
}
