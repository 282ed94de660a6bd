import random
import ./check { Checker }
import ./codes { MaxCodes }
import ./helpers { pick, pile_of, survey_of, with_values }

fn text_from(samples: [Text], options: CodeOptions = CodeOptions {}) -> Text {
  survey_of(samples, options).learn().text
}

test "comments say how often an optional field is there, and give examples" {
  text = text_from([`<r id="7"><a>x</a></r>`, `<r id="7"/>`])
  expect text.starts_with("# Learned from 2 files.\n")
  expect text.ends_with(
    "/r\n  @id  integer  # e.g. \"7\"\n  a?   text     # in 1 of 2, e.g. \"x\"\n"
  )
}

test "the commonest root sets the default namespace, and a tie goes by name" {
  (a, b) = (`<p:r xmlns:p="urn:a"/>`, `<q:r xmlns:q="urn:b"/>`)
  expect text_from([a, b, b]).contains("namespace \"urn:b\"\nnamespace p \"urn:a\"\n")
  expect text_from([b, a]).contains("namespace \"urn:a\"\nnamespace q \"urn:b\"\n")
}

test "a namespace can't put a control character in the schema" {
  expect text_from([`<r xmlns="urn:&#x9b;2J"/>`]).contains(`namespace "urn:\u009b2J"`)
}

// Some of these are also words of the schema's own syntax.
const tags = ["a", "b", "any", "document", "namespace", "p:a", "q:a", "é.1"]
const values = ["", "", "1", "2", "3", "1.5", "true", "2024-01-31", "n/a", "#\n}", "&#x202e;"]

const attributes = [
  "",
  "",
  ` k=""`,
  ` k="1" p:k="x"`,
  ` xml:lang="en"`,
  ` xmlns="urn:p#"`,
  ` xmlns=""`,
  ` xmlns:q="urn:p#"`,
]

fn random_element(edit rng: random.Rng, tag: Str, depth: Int) -> Text {
  var xml = "<{tag}{pick(edit rng, attributes)}"
  if depth == 0 { xml.add(` xmlns:p="urn:p#"`) }
  if depth == 0 and not xml.contains("xmlns:q") { xml.add(` xmlns:q="urn:q"`) }
  xml.add(">{pick(edit rng, values)}")
  for _ in 0..rng.below(5 - 2 * depth) {
    child = pick(edit rng, tags)
    xml.add(random_element(edit rng, child, depth + 1))
  }

  "{xml}</{tag}>"
}

fn random_samples(edit rng: random.Rng) -> List<Text> {
  var samples = List<Text>()
  for _ in 0..=rng.below(6) {
    root = pick(edit rng, ["a", "a", "p:a", "document"])
    samples.push(random_element(edit rng, root, 0))
  }

  samples
}

fn random_options(edit rng: random.Rng) -> CodeOptions {
  var options = CodeOptions {}
  for _ in 0..rng.below(3) {
    options.forced.add(pick(edit rng, ["a", "any", "document", "@k"]))
  }

  options
}

test "every sample passes the schema that's read from the text" (seed: u64) {
  var rng = random.new(seed)
  samples = random_samples(edit rng)
  saved = read_schema(text_from(samples, random_options(edit rng)))
  for xml in samples {
    expect Checker(saved.schema).findings(Document.parse(xml)) == []
  }
}

test "shuffling the samples doesn't change a byte of the text" (seed: u64) {
  var rng = random.new(seed)
  var samples = random_samples(edit rng)
  options = random_options(edit rng)
  before = text_from(samples, options)
  rng.shuffle(edit samples)
  expect text_from(samples, options) == before
}

test "wherever a sample has a character, the text is safe to show and the sample passes" {
  code = each(9, 10, 13, 0x7f, 0x85, 0x9b, 0xe9, 0x200f, 0x2028, 0x202e, 0x2066, 0x1f600, 0x10fe80)
  xml = each("<r>a%b</r>", "<r k='%'/>", "<r xmlns='%'/>", "<r xmlns:p='%' p:k=''/>")
    .replace("%", "&#{code};")
  text = text_from([xml])
  expect text.char_list().all(char => char == '\n' or not char.is_unsafe_to_print())
  expect Checker(read_schema(text).schema).findings(Document.parse(xml)) == []
}

// Each pair is a number of files, and the values that each of them has, between commas.
fn codes_from(groups: [(Size, Text)], max_codes: MaxCodes = 20) -> List<Text> {
  saved = read_schema(text_from(pile_of(groups, with_values), CodeOptions { max_codes }))
  saved.schema.rules[document_place.child("r")].slots["a"].codes.keys()
}

test "a list has few enough codes, and none over 30 bytes" {
  codes = List.filled_by(21, number => "c{number}")
  expect codes_from([(200, codes[..20].join(","))]).size == 20
  expect codes_from([(210, codes.join(","))]) == []
  expect codes_from([(210, codes.join(","))], max_codes: 21).size == 21
  expect codes_from([(10, "x")], max_codes: 0) == []
  expect codes_from([(10, " {"é".repeat(15)} ")]) == ["é".repeat(15)]
  expect codes_from([(1, "{"é".repeat(15)}x"), (99, "x")]) == []
}

test "a list takes ten files with a value for each code" {
  expect codes_from([(19, "x"), (1, "y")]) == ["x", "y"]
  expect codes_from([(18, "x"), (1, "y"), (9, "")]) == []
  expect codes_from([(19, "x,y,x,y")]) == []
}

test "a list takes text in more than half of those files" {
  expect codes_from([(10, "x,x"), (10, "1")]) == []
  expect codes_from([(11, "x"), (10, "1"), (9, "")]) == ["1", "x"]
  expect codes_from([(20, "1,1,x")]) == ["1", "x"]
  expect codes_from([(99, "true")]) == []
}

test "codes are in the order of their bytes, and not of how they're quoted" {
  codes: List<Text> = ["Z", "a\nb", "a!", `a"`, "a#", "é", "\u{ff21}", "\u{1f600}"]
  expect codes_from([(80, codes.reversed().join(","))]) == codes
}

table Drawn | xml: Str                          | code: Str                         | is_text: Bool {
  open      | " open "                          | "open"                            | true
  paid      | "paid"                            | "paid"                            | true
  hostile   | "#|&#x202e;"                      | "#|\u{202e}"                      | true
  long      | "a value that is over the limits" | "a value that is over the limits" | true
  number    | "07"                              | "07"                              | false
  empty     | " "                               | ""                                | false
}

test "a field gets just the list that the rules give, in whatever order it's read" (seed: u64) {
  var rng = random.new(seed), pool = List.filled_by(Drawn.all.size, at => Drawn.all[at])
  rng.shuffle(edit pool)
  pool.truncate(1 + rng.below(4))
  var files = List.filled(1 + rng.below(70), List<Drawn>())
  for edit file in files {
    for _ in 0..=rng.below(2) { file.push(pool[rng.below(1 + rng.below(pool.size))]) }
  }

  forced = pick(edit rng, ["a", "@a", "A", "r"])
  options = CodeOptions { max_codes: rng.below(5), forced: Set.of([forced]) }
  drawn = files.flat_map(file => file)
  codes = Set.of(drawn.filter(value => value != :empty).map(value => "{value.code}")).keys()
  with_value = files.count(file => file.any(value => value != :empty))
  earns_list = 1 <= codes.size <= options.max_codes
    and not drawn.has(:long)
    and with_value >= 10 * codes.size
    and 2 * files.count(file => file.any(value => value.is_text)) > with_value

  // The same name in another block is another field.
  var samples = files.map(
    file => "<r>{file.map(value => "<a>{value.xml}</a>").join("")}<b><a>other</a></b></r>"
  )

  text = text_from(samples, options)
  schema = read_schema(text).schema
  slot = schema.rules[document_place.child("r")].slots["a"]
  if earns_list or forced == "a" {
    expect slot.codes.keys() == codes.sorted()
    expect slot.kinds == [Kind.empty].filter(_ => drawn.has(:empty))
  } else {
    expect slot.codes.is_empty()
  }

  for xml in samples { expect Checker(schema).findings(Document.parse(xml)) == [] }
  rng.shuffle(edit samples)
  expect text_from(samples, options) == text
}

// The words of each line, so that the columns' widths don't count.
fn rows_of(text: Str) -> List<Text> { text.lines().map(line => line.words().list().join(" ")) }

// The schema that `--kind` should give. The lines of `name` are as in `unlisted`, which has no
// lists, but with `kind`. All other lines are as in `usual`.
fn expected_rows(usual: Str, unlisted: Str, name: Str, kind: Kind) -> List<Text> {
  var rows = rows_of(usual)
  for at, row in rows_of(unlisted) {
    (content, comment) = row.cut_text(" # ")
    (label, kinds) = content.cut(' ')
    (prefix, local) = label.trim_prefix(`{}`).trim_chars(ascii_set("?+*")).cut(':')
    bare: Text = if local is some(rest) {
      if prefix.starts_with("@") { "@{rest}" } else { rest }
    } else {
      prefix
    }

    is_field = usual.lines()[at].starts_with(" ") and kinds != `order {`
    if not is_field or bare != name { continue }
    rows[at] = label
    if (kinds else "empty").starts_with("empty") { rows[at].add(" empty |") }
    rows[at].add(" {kind.name}")
    if comment is some(remarks) { rows[at].add(" # {remarks}") }
  }

  rows
}

test "a given kind changes just its own lines, and every sample still passes" (seed: u64) {
  var rng = random.new(seed)
  drawn = random_samples(edit rng)

  // Ten copies of each sample are enough for some fields to earn lists.
  var samples = List.filled(1 + 9 * rng.below(2), drawn).flat_map(all => all)
  name = pick(edit rng, ["a", "b", "any", "document", "é.1", "@k", "@lang"])
  kind = [Kind.text, :text, :decimal, :integer, :date][rng.below(5)]
  given = KindOptions { by_name: Map.of_pairs([(name, kind)]) }
  survey = survey_of(samples)
  if not given.misfits(survey.counts).is_empty() { return }

  text = survey.learn(given).text
  unlisted = text_from(samples, CodeOptions { max_codes: 0 })
  expect rows_of(text) == expected_rows(survey.learn().text, unlisted, name, kind)

  checker = Checker(read_schema(text).schema)
  for xml in drawn { expect checker.findings(Document.parse(xml)) == [] }
  rng.shuffle(edit samples)
  expect survey_of(samples).learn(given).text == text
}
