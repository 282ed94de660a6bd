import random
import ./check { Checker }
import ./code_options { MaxCodes }
import ./helpers { pick, pile_of, with_values }

// Each pair is a number of files, and the values that each of them has, between commas.
fn codes_from(groups: [(Size, Text)], max_codes: MaxCodes = 20) -> List<Text> {
  saved = read_schema(text_from(pile_of(groups, with_values), CodeOptions { max_codes }))
  saved.schema.rules[document_place.child("r")].slots["a"].codes.keys()
}

test "a list has few enough codes, and none over 30 bytes" {
  codes = List.filled_by(21, number => "c{number}")
  expect codes_from([(200, codes[..20].join(","))]).size == 20
  expect codes_from([(210, codes.join(","))]) == []
  expect codes_from([(210, codes.join(","))], max_codes: 21).size == 21
  expect codes_from([(10, "x")], max_codes: 0) == []
  expect codes_from([(10, " {"é".repeat(15)} ")]) == ["é".repeat(15)]
  expect codes_from([(1, "{"é".repeat(15)}x"), (99, "x")]) == []
}

test "a list takes ten files with a value for each code" {
  expect codes_from([(19, "x"), (1, "y")]) == ["x", "y"]
  expect codes_from([(18, "x"), (1, "y"), (9, "")]) == []
  expect codes_from([(19, "x,y,x,y")]) == []
}

test "a list takes text in more than half of those files" {
  expect codes_from([(10, "x,x"), (10, "1")]) == []
  expect codes_from([(11, "x"), (10, "1"), (9, "")]) == ["1", "x"]
  expect codes_from([(20, "1,1,x")]) == ["1", "x"]
  expect codes_from([(99, "true")]) == []
}

test "codes are in the order of their bytes, and not of how they're quoted" {
  codes: List<Text> = ["Z", "a\nb", "a!", `a"`, "a#", "é", "\u{ff21}", "\u{1f600}"]
  expect codes_from([(80, codes.reversed().join(","))]) == codes
}

table Drawn | xml: Str                          | code: Str                         | is_text: Bool {
  open      | " open "                          | "open"                            | true
  paid      | "paid"                            | "paid"                            | true
  hostile   | "#|&#x202e;"                      | "#|\u{202e}"                      | true
  long      | "a value that is over the limits" | "a value that is over the limits" | true
  number    | "07"                              | "07"                              | false
  empty     | " "                               | ""                                | false
}

test "a field gets just the list that the rules give, in whatever order it's read" (seed: u64) {
  var rng = random.new(seed), pool = List.filled_by(Drawn.all.size, at => Drawn.all[at])
  rng.shuffle(edit pool)
  pool.truncate(1 + rng.below(4))
  var files = List.filled(1 + rng.below(70), List<Drawn>())
  for edit file in files {
    for _ in 0..=rng.below(2) { file.push(pool[rng.below(1 + rng.below(pool.size))]) }
  }

  forced = pick(edit rng, ["a", "@a", "A", "r"])
  options = CodeOptions { max_codes: rng.below(5), forced: Set.of([forced]) }
  drawn = files.flat_map(file => file)
  codes = Set.of(drawn.filter(value => value != :empty).map(value => "{value.code}")).keys()
  with_value = files.count(file => file.any(value => value != :empty))
  earns_list = 1 <= codes.size <= options.max_codes
    and not drawn.has(:long)
    and with_value >= 10 * codes.size
    and 2 * files.count(file => file.any(value => value.is_text)) > with_value

  // The same name in another block is another field.
  var samples = files.map(
    file => "<r>{file.map(value => "<a>{value.xml}</a>").join("")}<b><a>other</a></b></r>"
  )

  text = text_from(samples, options)
  schema = read_schema(text).schema
  slot = schema.rules[document_place.child("r")].slots["a"]
  if earns_list or forced == "a" {
    expect slot.codes.keys() == codes.sorted()
    expect slot.kinds == [Kind.empty].filter(_ => drawn.has(:empty))
  } else {
    expect slot.codes.is_empty()
  }

  for xml in samples { expect Checker(schema).findings(Document.parse(xml)) == [] }
  rng.shuffle(edit samples)
  expect text_from(samples, options) == text
}
