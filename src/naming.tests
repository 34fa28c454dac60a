type Letter = a | a_ring | one | apostrophe | quote | backtick | hyphen
type Shape = plain | second | third
type Gap = nothing | space | no_break | soft_hyphen | zero_width | direction | selector
data Stroke { letter: Letter, shape: Shape = :plain, gap: Gap = :nothing }

// These are the ways that a keyboard may type each letter.
table letter_text(letter: Letter, shape: Shape) -> Str {
  :a          | :plain  => "a"
  :a          | _       => "A"
  :a_ring     | :plain  => "a\u{30A}"
  :a_ring     | _       => "Å"
  :one        | _       => "1"
  :apostrophe | :plain  => "'"
  :apostrophe | :second => "‘"
  :apostrophe | :third  => "’"
  :quote      | :plain  => "\""
  :quote      | :second => "“"
  :quote      | :third  => "”"
  :backtick   | _       => "`"
  :hyphen     | _       => "-"
}

table gap_text(gap: Gap) -> Str {
  :nothing     => ""
  :space       => " "
  :no_break    => "\u{A0}"
  :soft_hyphen => "\u{AD}"
  :zero_width  => "\u{200B}"
  :direction   => "\u{200E}"
  :selector    => "\u{FE0F}"
}

fn key_of(typed: [Stroke]) -> Text {
  name_key(typed.map(it => "{letter_text(it.letter, it.shape)}{gap_text(it.gap)}").join(""))
}

test "two names are the same just when they have the same letters" (
  first: List<Stroke>,
  second: List<Stroke>,
) {
  expect key_of(first) == key_of(first.map(it => Stroke { letter: it.letter }))
  expect (key_of(first) == key_of(second))
    == (first.map(it => it.letter) == second.map(it => it.letter))
}

test "no letter or mark is taken for another, or left out" {
  keys = Letter.all.map(letter => key_of([Stroke { letter }])) + [key_of([])]
  expect Set.of(keys).size == keys.size
}
