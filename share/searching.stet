// When what's in the board's box is a search for reports too.
import unicode

// Spaces and invisible marks aren't compared, so they don't count.
pub fn is_long_enough(typed: Str) -> Bool {
  typed.chars.filter(c => not c.is_space() and not unicode.is_default_ignorable(c)).size >= 3
}
