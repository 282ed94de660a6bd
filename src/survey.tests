import random
import ./check { Checker }

fn text_from(samples: [Text]) -> Text {
  var survey = Survey()
  for xml in samples { survey.add("sample", Document.parse(xml)) }
  survey.learn().text
}

test "comments say how often an optional field is there, and give examples" {
  text = text_from([`<r id="7"><a>x</a></r>`, `<r id="7"/>`])
  expect text.starts_with("# Learned from 2 files.\n")
  expect text.ends_with(
    "/r\n  @id  integer  # e.g. \"7\"\n  a?   text     # in 1 of 2, e.g. \"x\"\n"
  )
}

test "the commonest root sets the default namespace, and a tie goes by name" {
  (a, b) = (`<p:r xmlns:p="urn:a"/>`, `<q:r xmlns:q="urn:b"/>`)
  expect text_from([a, b, b]).contains("namespace \"urn:b\"\nnamespace p \"urn:a\"\n")
  expect text_from([b, a]).contains("namespace \"urn:a\"\nnamespace q \"urn:b\"\n")
}

test "a namespace can't put a control character in the schema" {
  expect text_from([`<r xmlns="urn:&#x9b;2J"/>`]).contains(`namespace "urn:\u009b2J"`)
}

// Some of these are also words of the schema's own syntax.
const tags = ["a", "b", "any", "document", "namespace", "p:a", "q:a", "é.1"]
const values = ["", "", "1", "2", "3", "1.5", "true", "2024-01-31", "n/a", "#\n}", "&#x202e;"]

const attributes = [
  "",
  "",
  ` k=""`,
  ` k="1" p:k="x"`,
  ` xml:lang="en"`,
  ` xmlns="urn:p#"`,
  ` xmlns=""`,
  ` xmlns:q="urn:p#"`,
]

fn pick(edit rng: random.Rng, choices: [Str]) -> Text { choices[rng.below(choices.size)] }

fn random_element(edit rng: random.Rng, tag: Str, depth: Int) -> Text {
  var xml = "<{tag}{pick(edit rng, attributes)}"
  if depth == 0 { xml.add(` xmlns:p="urn:p#"`) }
  if depth == 0 and not xml.contains("xmlns:q") { xml.add(` xmlns:q="urn:q"`) }
  xml.add(">{pick(edit rng, values)}")
  for _ in 0..rng.below(5 - 2 * depth) {
    child = pick(edit rng, tags)
    xml.add(random_element(edit rng, child, depth + 1))
  }

  "{xml}</{tag}>"
}

fn random_samples(edit rng: random.Rng) -> List<Text> {
  var samples = List<Text>()
  for _ in 0..=rng.below(6) {
    root = pick(edit rng, ["a", "a", "p:a", "document"])
    samples.push(random_element(edit rng, root, 0))
  }

  samples
}

test "every sample passes the schema that's read from the text" (seed: u64) {
  var rng = random.new(seed)
  samples = random_samples(edit rng)
  saved = read_schema(text_from(samples))
  for xml in samples {
    expect Checker(saved.schema).findings(Document.parse(xml)) == []
  }
}

test "shuffling the samples doesn't change a byte of the text" (seed: u64) {
  var rng = random.new(seed)
  var samples = random_samples(edit rng)
  before = text_from(samples)
  rng.shuffle(edit samples)
  expect text_from(samples) == before
}

test "wherever a sample has a character, the text is safe to show and the sample passes" {
  code = each(9, 10, 13, 0x7f, 0x85, 0x9b, 0xe9, 0x200f, 0x2028, 0x202e, 0x2066, 0x1f600, 0x10fe80)
  xml = each("<r>a%b</r>", "<r k='%'/>", "<r xmlns='%'/>", "<r xmlns:p='%' p:k=''/>")
    .replace("%", "&#{code};")
  text = text_from([xml])
  expect text.char_list().all(char => char == '\n' or not char.is_unsafe_to_print())
  expect Checker(read_schema(text).schema).findings(Document.parse(xml)) == []
}
