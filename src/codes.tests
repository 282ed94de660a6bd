import ./elements { document_place }

// Each value is in a file of its own.
fn kept_of(values: [Text], options: CodeOptions = CodeOptions {}) -> Int {
  var codes = Codes(options)
  for file, value in values { codes.add(file, Document.parse("<a>{value}</a>")) }
  codes.by_place[document_place]["a"].by_code.size
}

fn ids(count: Size) -> List<Text> { List.filled_by(count, number => "id{number}") }

test "values are dropped for good, once they can't make a list" {
  expect kept_of(ids(20) + ids(20)) == 20
  expect kept_of(ids(each(21, 22, 1000))) == 0
  expect kept_of(["a", "x".repeat(31), "a"]) == 0
  expect kept_of(["a"], CodeOptions { max_codes: 0 }) == 0
}

test "only the field that's forced keeps all of its values" {
  expect kept_of(ids(2000), CodeOptions { forced: Set.of(["a"]) }) == 2000
  expect kept_of(ids(2000), CodeOptions { forced: Set.of(["@a", "b"]) }) == 0
}
