// The rows that the server saves. A form shows the message that follows each `where`.
import ../share/terms { PlaceKind }

pub type PlaceName = Text
  where not it.is_blank() and it.char_count() <= 60, "Enter a name of up to 60 characters."

pub type Area = Text where it.char_count() <= 60, "Keep the area to 60 characters."
pub type Hours = Int where 1 <= it <= 48, "Choose from 1 to 48 hours."

pub data PlaceDetails {
  name: PlaceName,
  area: Area = "",
  kind: PlaceKind = :bridge,
  fresh_hours: Hours = 6,  // How long a sighting here counts for.
}

pub data Place { details: PlaceDetails, is_archived: Bool = false }
