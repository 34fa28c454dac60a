// The rows that the server saves. A form shows the message that follows each `where`.
import server/store
import ../share/terms { Condition, PlaceKind }

pub type PlaceName = Text
  where not it.is_blank() and it.char_count() <= 60, "Enter a name of up to 60 characters."

pub type Area = Text where it.char_count() <= 60, "Keep the area to 60 characters."
pub type Hours = Int where 1 <= it <= 48, "Choose from 1 to 48 hours."

pub data PlaceDetails {
  name: PlaceName,
  area: Area = "",
  kind: PlaceKind = :bridge,
  fresh_hours: Hours = 6,  // How long a sighting here counts for.
}

pub data Place { details: PlaceDetails, is_archived: Bool = false }

// Anything that was seen before this is stale.
pub fn Place.stale_before(self, now: Moment) -> Moment { now - 1h * @details.fresh_hours }

pub type Note = Text where it.char_count() <= 300, "Keep this to 300 characters."

// How a report's author came to know. Only a sighting has a time, so no other report can renew one.
pub type Basis =
  | saw(at: Moment)
  | retold(source: Int)  // The number of the report that they were told.
  | heard                // Their teller has no report on the board.

pub data Retraction { at: Moment, reason: Note }

pub data Report {
  author_id: Text,
  posted_at: Moment,
  basis: Basis,
  condition: Condition,
  note: Note = "",
  linked_to: Int? = none,  // The report that a coordinator has found this one to have come from.
  retraction: Retraction? = none,
}

// How to reach someone outside the team who told a worker something. They haven't agreed to be on
// the board, so this is kept apart from the report.
pub data Lead { contact: Note }

// A coordinator's link from a report to its source, or with no source, their unlink.
pub data LinkChange { number: Int, source: Int?, coordinator_id: Text, at: Moment, reason: Note }

// A worker's word that they've passed on some retractions, which are known by the numbers of the
// reports that were taken back. The first release saved only the time, so its word covers none.
pub data Correction {
  at: Moment,
  causes: Set<Int>?,
  noted: Set<Int>? = none,  // The withdrawals that they only answered with "Got it".
}

pub Correction is store.Row {
  version = 2
  fn upgrade(take at: Moment) -> Correction { Correction { at, causes: none } }
}

// Returns the number of the report that this one rests on directly.
pub fn Report.source(self) -> Int? {
  // The rules and the marks both call this, so only this claim would notice a mistake in it.
  claim match @basis {
    :retold(told) => result == told
    :saw(_) | :heard => result == @linked_to
  }

  if @basis is :retold(source) { source } else { @linked_to }
}

// Returns the time by which its author says that they knew this. Stories are listed by it.
pub fn Report.known_at(self) -> Moment {
  claim match @basis {
    :saw(at) => result == at
    :retold(_) | :heard => result == @posted_at
  }

  if @basis is :saw(at) { at } else { @posted_at }
}

// Returns when its author saw the place, if this report makes them a witness.
pub fn Report.witnessed_at(self) -> Moment? {
  if @basis is :saw(at) and @linked_to is none and @retraction is none { at } else { none }
}

// A rumor is recent hearsay that nobody has traced.
pub fn Report.is_rumor_since(self, since: Moment) -> Bool {
  @basis is :heard and @linked_to is none and @retraction is none and @posted_at >= since
}

// One place's reports, by number.
pub type Reports = Map<Int, Report>
