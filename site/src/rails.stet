// The lines that join each telling in an outline to its teller.

// Deeper tellings aren't indented any further, or a long chain wouldn't fit on a phone.
const max_indent = 4

// What's drawn in one step of a row's indent: nothing, │, ├ or └.
pub type Rail = blank | through | tee | elbow

// Takes the depth of each row, and returns the rails to its left.
pub fn for_outline(depths: [Int]) -> List<List<Rail>> {
  var continues = List.filled(max_indent + 1, false)
  var rows = List<List<Rail>>()
  for depth in reverse depths {
    indent = min(depth, max_indent)
    var row = List<Rail>()
    for level in 1..=indent { row.push(rail(level == indent, continues[level])) }
    rows.push(row)
    for level in indent..=max_indent { continues[level] = level == indent }
  }

  rows.reversed()
}

table rail(is_innermost: Bool, continues: Bool) -> Rail {
  true  | true  => :tee
  true  | false => :elbow
  false | true  => :through
  false | false => :blank
}

expect for_outline([0]) == [[]]
expect for_outline([0, 1, 2, 1, 2]) == [[], [:tee], [:through, :elbow], [:elbow], [:blank, :elbow]]
expect for_outline([0, 1, 2, 3, 4, 5]).map(row => row.size) == [0, 1, 2, 3, 4, 4]
