import ./elements { Field, document_place }

fn examples_of(values: [Text]) -> List<Text> {
  var examples = Examples()
  for value in values {
    examples.add(Element { place: document_place, fields: [Field("a", value)] })
  }

  examples.quoted(document_place, "a", Kind.all)
}

test "one kind gets two different examples, and several kinds get one each" {
  expect examples_of(["", "7", "7"]) == [`"7"`]
  expect examples_of(["1", "2", "3", "4"]).size == 2
  expect examples_of(["n/a", "7", "7.5"]) == [`"7"`, `"7.5"`, `"n/a"`]
}

test "the examples don't depend on the order of the values" (numbers: List<u8>, words: List<Text>) {
  values = numbers.map(number => "{number}") + words
  expect examples_of(values) == examples_of(values.reversed())
  expect examples_of(values) == examples_of(values.sorted())
}

test "an excerpt is one short line" {
  expect excerpt("a\n\"b\u{202e}") == "\"a\\n\\\"b\u{fffd}\""
  expect excerpt("é".repeat(100)) == "\"{"é".repeat(15)}…\""
}
