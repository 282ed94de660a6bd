import ./helpers { counts_of }

test "a fact counts once for each element that shows it, across files" {
  counts = counts_of(["<r><i><a/><a/><a/></i><i/></r>", "<r><i><a>1</a></i></r>"])
  tally = counts.tallies[Place { parent: "r", name: "i" }]
  expect tally.total == 3
  expect tally.count(:has("a")) == 2 and tally.count(:repeats("a")) == 1
  expect tally.count(:holds("a", :integer)) == 1 and tally.count(:has("b")) == 0
}
