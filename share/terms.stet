// The terms that the server and the page both use.

pub table Role | label: Str {
  worker       | "Field worker"
  coordinator  | "Coordinator"
  admin        | "Admin"
}

pub table PlaceKind | label: Str {
  bridge            | "Bridge"
  road              | "Road"
  ford              | "Ford"
  underpass         | "Underpass"
  path              | "Footpath"
  other             | "Other"
}

pub table Condition | label: Str {
  blocked           | "Not passable"
  passable          | "Passable"
}

pub fn Condition.opposite(self) -> Condition {
  if self is :blocked { :passable } else { :blocked }
}

// These are in the board's order, which begins with what most needs another look.
pub table Status | label: Str      | meaning: Str {
  disputed       | "Disputed"      | "Witnesses disagree"
  single_source  | "Single-source" | "Just one person saw it"
  confirmed      | "Confirmed"     | "Two or more saw it"
  stale          | "Stale"         | "Not seen lately"
  unwitnessed    | "No witness"    | "Nobody has seen it"
}

// What a story adds to its place's status.
pub table Standing | label: Str {
  current          | "Counts as one witness"
  overtaken        | "Overtaken"
  untraced         | "No known witness"
  stale            | "Too old to count"
  superseded       | "Replaced by a later sighting"
  retracted        | "Taken back"
}
