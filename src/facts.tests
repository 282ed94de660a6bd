test "children have an order, and attributes don't" {
  fields = [Field("@id", "1"), Field("a", "1"), Field("a", "x"), Field("b", "")]
  expect facts_of(fields) == Set.of([
    Fact.has("@id"),
    :holds("@id", :integer),
    :has("a"),
    :repeats("a"),
    :holds("a", :integer),
    :holds("a", :text),
    :has("b"),
    :holds("b", :empty),
    :precedes("a", "b"),
  ])
}
