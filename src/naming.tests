type Letter = a | a_ring | one
type Gap = nothing | space | no_break | soft_hyphen | zero_width | direction | selector
data Stroke { letter: Letter, is_capital: Bool = false, gap: Gap = :nothing }

table letter_text(letter: Letter, is_capital: Bool) -> Str {
  :a      | true  => "A"
  :a      | false => "a"
  :a_ring | true  => "Å"
  :a_ring | false => "a\u{30A}"
  :one    | _     => "1"
}

table gap_text(gap: Gap) -> Str {
  :nothing     => ""
  :space       => " "
  :no_break    => "\u{A0}"
  :soft_hyphen => "\u{AD}"
  :zero_width  => "\u{200B}"
  :direction   => "\u{200E}"
  :selector    => "\u{FE0F}"
}

fn key_of(typed: [Stroke]) -> Text {
  name_key(typed.map(it => "{letter_text(it.letter, it.is_capital)}{gap_text(it.gap)}").join(""))
}

test "two names are the same just when they have the same letters" (
  first: List<Stroke>,
  second: List<Stroke>,
) {
  expect key_of(first) == key_of(first.map(it => Stroke { letter: it.letter }))
  expect (key_of(first) == key_of(second))
    == (first.map(it => it.letter) == second.map(it => it.letter))
}
