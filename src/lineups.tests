test "long runs of children, and attributes, don't pile up" {
  var lineups = Lineups()
  for file in 0..50 {
    lineups.add(file, Document.parse("<r a{file}=''>{"<k/><v/>".repeat(2 + file)}</r>"))
  }

  expect lineups.by_place[Place { parent: "", name: "r" }].keys() == [[0, 1, 0, 1]]
}
