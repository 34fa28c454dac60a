// Compares the names of places, and of people.
import unicode

// Names that differ only in case, spacing, invisible marks or the curl of their apostrophes and
// quotes have the same key.
pub fn name_key(name: Str) -> Text {
  unicode.name_key(
    unicode.split_where(name, c => c.is_space() or unicode.is_default_ignorable(c)).join("")
  )
    .replace("‘", "'")
    .replace("’", "'")
    .replace("“", "\"")
    .replace("”", "\"")
}
