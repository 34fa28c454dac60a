// How the answers to the four kinds of notice are saved. Each kind has a table in State, whose keys
// begin with the person who answered.
import server/saved_state { Tx }
import server/store { Table }
import ./state { State }

pub type WorkerId = Text
pub type PlaceId = Text
pub type ReportNumber = Int
pub type LinkLine = Int  // A link's position in its place's record.

// These can't become records without converting the keys that are already saved.
pub type ReportKey = (WorkerId, PlaceId, ReportNumber)
pub type LinkKey = (WorkerId, PlaceId, LinkLine)

// Whether each answer that a change saves or removes is that of the person who made it.
pub fn are_own(before: State, after: State, tx: Tx) -> Bool {
  changes_only_for(tx.user_id, before.corrected, after.corrected)
    and changes_only_for(tx.user_id, before.dismissed_links, after.dismissed_links)
    and changes_only_for(tx.user_id, before.told_of_change, after.told_of_change)
    and changes_only_for(tx.user_id, before.told_of_undone, after.told_of_undone)
}

fn changes_only_for<V: Copy + Owned + Equal>(
  user_id: Str,
  before: Table<(WorkerId, PlaceId, Int), V>,
  after: Table<(WorkerId, PlaceId, Int), V>,
) -> Bool {
  after.all_changes(before, ((worker_id, _, _), _, _) => worker_id == user_id)
}

// The table has the answers that it had, and this worker's for these reports, and no others.
pub spec fn gains_just(
  before: Table<ReportKey, Moment>,
  after: Table<ReportKey, Moment>,
  worker_id: WorkerId,
  place_id: PlaceId,
  numbers: [ReportNumber],
) -> Bool {
  every key: ReportKey {
    (by, at, number) = key
    is_added = by == worker_id and at == place_id and numbers.has(number)
    (after.row(key) is not none) == (before.row(key) is not none or is_added)
  }
}
