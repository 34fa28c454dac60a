// What the server saves, and the rules that it follows. Rows are held in memory, and each change is
// synced to a log on disk before the reply is sent.
import server/members
import server/private_rows { Private }
import server/saved_state { Tx }
import server/store
import ./answers { LinkKey, ReportKey }
import ./descent
import ./report_rules {
  agree_with_sources, are_linked_as_recorded, are_linked_on_record, are_posted_honestly,
  are_retracted_by_author, are_seen_already, are_within_quota, follow_their_sightings,
  form_no_circle, leave_record_fixed, retell_someone_else, stay_as_posted,
}
import ./roles
import ./rows { Correction, Lead, LinkChange, Place, Report, Reports }

// A form shows the message that follows each `where`.
pub type UserName = Text
  where not it.is_blank() and it.char_count() <= 100, "Enter a name of up to 100 characters."

pub type State {
  // By user id. Show these to others, and not email addresses.
  pub names: store.Table<Text, UserName> = store.Table(),
  pub places: store.Table<Text, Place> = store.Table(),  // by id

  // By place id and number. Each place numbers its reports from 1.
  pub reports: ReportTable = store.Table(),

  // By place id, and then in the order that they were made.
  pub link_changes: store.Table<(Text, Int), LinkChange> = store.Table(),
  pub leads: store.Table<(Text, Int), Private<Lead>> = store.Table(),  // by report

  // The answers to notices. The last three have just the time of each.
  pub corrected: store.Table<ReportKey, Correction> = store.Table(),
  pub dismissed_links: store.Table<LinkKey, Moment> = store.Table(),
  pub told_of_change: store.Table<ReportKey, Moment> = store.Table(),

  // An undone reopening has the key of the answer just above, by which it was passed on.
  pub told_of_undone: store.Table<ReportKey, Moment> = store.Table(),
}

pub State is store.Tables { told_of_undone as "told_of_undoing" }

pub fn State.reports_at(self, place_id: Str) -> Reports {
  claim every number, found in result { @reports.row((place_id, number)) == found }
  claim every number: Int {
    if @reports.row((place_id, number)) is not none { result.has(number) }
  }

  claim result.size <= @reports.count_in(:under(place_id))

  Map.of(@reports.all().under(place_id).to_list(), ((key, found)) => (key.1, found))
}

pub type ReportTable = store.Table<(Text, Int), Report, store.InMemory, ReportIndexes>

pub data ReportIndexes { author: store.Index<Text>, posted: store.Index<(Text, Moment)> }

pub ReportIndexes is store.Indexes<(Text, Int), Report> {
  fn add_keys(edit self, _key: (Text, Int), report: Report) {
    @author.add(report.author_id)
    @posted.add((report.author_id, report.posted_at))
  }
}

pub const database = saved_state.Database<State>.new()

// Users sign in with an email address that they've shown is theirs. Their session is in a cookie.
pub const store_options: saved_state.Options = saved_state.Options {
  members: members.Options {
    token_transport: :cookie,
    names: :confirmed_emails,
    // So that an admin who leaves can be removed by another. Any admin can then demote or disable
    // the rest.
    top_role: roles.rank(:admin),
  },
}

pub State is saved_state.Stored {
  keeps_members = true
  keeps_jobs = true
  staff_role = roles.rank(:coordinator)  // The lowest rank for an export that takes `Staff`.

  // This runs after every change, whichever mutation or job made it.
  fn rules(before: State, after: State, edit tx: Tx) {
    // A new table won't compile until it's listed here, so give it a rule too.
    State {
      names: _,
      places: _,
      reports: _,
      link_changes: _,
      leads: _,
      corrected: _,
      dismissed_links: _,
      told_of_change: _,
      told_of_undone: _,
    } = after

    // Who may change which rows.
    keep(
      edit tx,
      "only a coordinator can set someone else's name",
      may_set_names(before, after, tx),
    )
    keep(
      edit tx,
      "only a coordinator changes a place, and none is removed",
      may_change_places(before, after, tx),
    )
    keep(edit tx, "a lead stays with the worker who wrote it", are_own_leads(before, after, tx))
    keep(edit tx, "nobody answers another's notice", answers.are_own(before, after, tx))

    // Posting and retracting.
    keep(
      edit tx,
      "a report is posted now, by its author, about a listed place",
      are_posted_honestly(before, after, tx),
    )
    keep(
      edit tx,
      "nobody posts over 1,000 reports in 24 hours",
      are_within_quota(before, after, tx),
    )
    keep(edit tx, "nothing is seen in the future", are_seen_already(before, after, tx))
    keep(edit tx, "what was posted is never edited or removed", stay_as_posted(before, after))
    keep(
      edit tx,
      "only its author retracts a report, and that's for good",
      are_retracted_by_author(before, after, tx),
    )

    // What a report may rest on.
    keep(
      edit tx,
      "a report rests on one that's there and says the same",
      agree_with_sources(before, after),
    )
    keep(
      edit tx,
      "a retelling is of someone else's report, and is never linked",
      retell_someone_else(before, after),
    )

    // The record of links.
    keep(
      edit tx,
      "only a coordinator links or unlinks, and that's recorded",
      are_linked_on_record(before, after, tx),
    )
    keep(
      edit tx,
      "the record has only links that were made",
      are_linked_as_recorded(before, after, tx),
    )
    keep(edit tx, "the record of links never changes", leave_record_fixed(before, after))

    // What a link may join. A circle has no order in time, so only the first rule judges one.
    has_no_circle = form_no_circle(before, after)
    keep(edit tx, "no report rests on itself", has_no_circle)
    keep(
      edit tx,
      "no report is linked to what was seen after it was posted",
      not has_no_circle or follow_their_sightings(before, after),
    )

    // The rule against circles only walks back from a new link. descent.stet shows that after any
    // number of changes like this, every report still leads back to the start of its story.
    if not tx.skips_proof {
      proved require descent.is_safe_change(before, after)
    }
  }
}

// If the rule is broken, nothing is saved. It's also proved that no mutation can break it. For
// that, call this straight from `rules`, whose own `proved require` passes the proof on to each
// mutation.
inline fn keep(edit tx: Tx, rule: Literal, holds: Bool) {
  is_kept = tx.keeps_rule(rule, holds)
  proved require is_kept
}

fn may_set_names(before: State, after: State, tx: Tx) -> Bool {
  after.names.all_changes(before.names, (member_id, _, _) => member_id == tx.user_id)
    or tx.role >= roles.rank(:coordinator)
}

fn may_change_places(before: State, after: State, tx: Tx) -> Bool {
  after.places.all_changes(before.places, (_, _, place) => {
    tx.role >= roles.rank(:coordinator) and place is not none
  })
}

fn are_own_leads(before: State, after: State, tx: Tx) -> Bool {
  after.leads.all_changes(before.leads, (_, old_lead, new_lead) => {
    old_lead is none and new_lead?.owner == tx.user_id
  })
}
