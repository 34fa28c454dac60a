// What the server saves, and the rules that it follows. Rows are held in memory, and each change is
// synced to a log on disk before the reply is sent.
import server/members
import server/private_rows { Private }
import server/saved_state
import server/store
import ./descent
import ./report_rules
import ./roles
import ./rows { Correction, Lead, LinkChange, Place, Report, Reports }

// A form shows the message that follows each `where`.
pub type UserName = Text
  where not it.is_blank() and it.char_count() <= 100, "Enter a name of up to 100 characters."

pub type State {
  // By user id. Show these to others, and not email addresses.
  pub names: store.Table<Text, UserName> = store.Table(),
  pub places: store.Table<Text, Place> = store.Table(),  // by id

  // By place id and number. Each place numbers its reports from 1.
  pub reports: ReportTable = store.Table(),

  // By place id, and then in the order that they were made.
  pub link_changes: store.Table<(Text, Int), LinkChange> = store.Table(),
  pub leads: store.Table<(Text, Int), Private<Lead>> = store.Table(),  // by report

  // By the worker's id, and then their report.
  pub corrected: store.Table<(Text, Text, Int), Correction> = store.Table(),

  // When a witness dismissed a link's notice. It's by their id, and then the key in `link_changes`.
  pub dismissed_links: store.Table<(Text, Text, Int), Moment> = store.Table(),

  // When a worker said that they'd passed on a change in the water. It's keyed as `corrected` is.
  pub told_of_change: store.Table<(Text, Text, Int), Moment> = store.Table(),

  // When they said that they'd taken back a reopening. It has the key of their row just above.
  pub told_of_undoing: store.Table<(Text, Text, Int), Moment> = store.Table(),
}

pub State is store.Tables

pub fn State.reports_at(self, place_id: Str) -> Reports {
  claim every number, found in result { @reports.row((place_id, number)) == found }
  claim every number: Int {
    if @reports.row((place_id, number)) is not none { result.has(number) }
  }

  claim result.size <= @reports.count_in(:under(place_id))

  Map.of(@reports.all().under(place_id).to_list(), ((key, found)) => (key.1, found))
}

pub type ReportTable = store.Table<(Text, Int), Report, store.InMemory, ReportIndexes>

pub data ReportIndexes { author: store.Index<Text>, posted: store.Index<(Text, Moment)> }

pub ReportIndexes is store.Indexes<(Text, Int), Report> {
  fn add_keys(edit self, _key: (Text, Int), report: Report) {
    @author.add(report.author_id)
    @posted.add((report.author_id, report.posted_at))
  }
}

pub const database = saved_state.Database<State>.new()

// Users sign in with an email address that they've shown is theirs. Their session is in a cookie.
pub const store_options: saved_state.Options = saved_state.Options {
  members: members.Options {
    token_transport: :cookie,
    names: :confirmed_emails,
    // So that an admin who leaves can be removed by another. Any admin can then demote or disable
    // the rest.
    top_role: roles.rank(:admin),
  },
}

pub State is saved_state.Stored {
  keeps_members = true
  keeps_jobs = true
  staff_role = roles.rank(:coordinator)  // The lowest rank for an export that takes `Staff`.

  // This runs after every change, whichever mutation, job or sign-up made it. If a rule is broken,
  // nothing is saved. Each `proved require` also shows that no mutation can break its rule.
  fn rules(before: State, after: State, edit tx: saved_state.Tx) {
    // A new table won't compile until it's listed here. Give it a rule, or write `name: _`.
    State {
      names,
      places,
      reports: _,
      link_changes,
      leads,
      corrected,
      dismissed_links,
      told_of_change,
      told_of_undoing,
    } = after

    is_coordinator = tx.role >= roles.rank(:coordinator)

    only_own_name = names.all_changes(before.names, (member_id, _, _) => member_id == tx.user_id)
    kept_names = tx.keeps_rule(
      "only a coordinator can set someone else's name",
      only_own_name or is_coordinator,
    )
    proved require kept_names

    places_are_kept =
      places.all_changes(before.places, (_, _, place) => is_coordinator and place is not none)
    kept_places =
      tx.keeps_rule("only a coordinator changes a place, and none is removed", places_are_kept)
    proved require kept_places

    is_honest = report_rules.are_posted_honestly(before, after, tx)
    kept_honest =
      tx.keeps_rule("a report is posted now, by its author, about a listed place", is_honest)
    proved require kept_honest

    is_within_quota = report_rules.are_within_quota(before, after, tx)
    kept_quota = tx.keeps_rule("nobody posts over 1,000 reports in 24 hours", is_within_quota)
    proved require kept_quota

    is_past = report_rules.are_seen_already(before, after, tx)
    kept_past = tx.keeps_rule("nothing is seen in the future", is_past)
    proved require kept_past

    is_fixed = report_rules.stay_as_posted(before, after)
    kept_fixed = tx.keeps_rule("what was posted is never edited or removed", is_fixed)
    proved require kept_fixed

    is_by_author = report_rules.are_retracted_by_author(before, after, tx)
    kept_by_author =
      tx.keeps_rule("only its author retracts a report, and that's for good", is_by_author)
    proved require kept_by_author

    is_faithful = report_rules.agree_with_sources(before, after)
    kept_faithful =
      tx.keeps_rule("a report rests on one that's there and says the same", is_faithful)
    proved require kept_faithful

    is_secondhand = report_rules.retell_someone_else(before, after)
    kept_secondhand =
      tx.keeps_rule("a retelling is of someone else's report, and is never linked", is_secondhand)
    proved require kept_secondhand

    is_on_record = report_rules.are_linked_on_record(before, after, tx)
    kept_on_record =
      tx.keeps_rule("only a coordinator links or unlinks, and that's recorded", is_on_record)
    proved require kept_on_record

    is_as_recorded = report_rules.are_linked_as_recorded(before, after, tx)
    kept_as_recorded = tx.keeps_rule("the record has only links that were made", is_as_recorded)
    proved require kept_as_recorded

    has_no_circle = report_rules.form_no_circle(before, after)
    kept_no_circle = tx.keeps_rule("no report rests on itself", has_no_circle)
    proved require kept_no_circle

    // That rule only walks back from a new link. descent.stet shows that after any number of
    // changes like this, every report still leads back to the start of its story.
    if not tx.skips_proof {
      proved require descent.is_safe_change(before, after)
    }

    // A circle has no order in time, and has been refused above.
    is_in_order = not has_no_circle or report_rules.follow_their_sightings(before, after)
    kept_in_order =
      tx.keeps_rule("no report is linked to what was seen after it was posted", is_in_order)
    proved require kept_in_order

    record_is_fixed = link_changes.all_old_rows(before.link_changes, _ => false)
    kept_record = tx.keeps_rule("the record of links never changes", record_is_fixed)
    proved require kept_record

    only_own_leads = leads.all_changes(before.leads, (_, old_lead, new_lead) => {
      old_lead is none and new_lead?.owner == tx.user_id
    })

    kept_leads = tx.keeps_rule("a lead stays with the worker who wrote it", only_own_leads)
    proved require kept_leads

    only_own_corrections =
      corrected.all_changes(before.corrected, (key, _, _) => key.0 == tx.user_id)
    kept_corrections = tx.keeps_rule("nobody dismisses another's correction", only_own_corrections)
    proved require kept_corrections

    only_own_notices =
      dismissed_links.all_changes(before.dismissed_links, (key, _, _) => key.0 == tx.user_id)
    kept_notices = tx.keeps_rule("nobody dismisses another's notice of a link", only_own_notices)
    proved require kept_notices

    only_own_changes =
      told_of_change.all_changes(before.told_of_change, (key, _, _) => key.0 == tx.user_id)
    kept_changes = tx.keeps_rule("nobody answers another's notice of a change", only_own_changes)
    proved require kept_changes

    only_own_undoings =
      told_of_undoing.all_changes(before.told_of_undoing, (key, _, _) => key.0 == tx.user_id)
    kept_undoings =
      tx.keeps_rule("nobody answers another's notice of an undone reopening", only_own_undoings)
    proved require kept_undoings
  }
}
