// The terms that the server and the page both use.

pub table Role | label: Str {
  worker       | "Field worker"
  coordinator  | "Coordinator"
  admin        | "Admin"
}

pub table PlaceKind | label: Str {
  bridge            | "Bridge"
  road              | "Road"
  ford              | "Ford"
  underpass         | "Underpass"
  path              | "Footpath"
  other             | "Other"
}

pub table Condition | label: Str {
  blocked           | "Not passable"
  passable          | "Passable"
}
