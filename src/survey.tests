import random
import ./check { Checker }
import ./helpers { pick, survey_of }

fn text_from(samples: [Text], options: CodeOptions = CodeOptions {}) -> Text {
  survey_of(samples, options).learn().text
}

test "comments say how often an optional field is there, and give examples" {
  text = text_from([`<r id="7"><a>x</a></r>`, `<r id="7"/>`])
  expect text.starts_with("# Learned from 2 files.\n")
  expect text.ends_with(
    "/r\n  @id  integer  # e.g. \"7\"\n  a?   text     # in 1 of 2, e.g. \"x\"\n"
  )
}

test "the commonest root sets the default namespace, and a tie goes by name" {
  (a, b) = (`<p:r xmlns:p="urn:a"/>`, `<q:r xmlns:q="urn:b"/>`)
  expect text_from([a, b, b]).contains("namespace \"urn:b\"\nnamespace p \"urn:a\"\n")
  expect text_from([b, a]).contains("namespace \"urn:a\"\nnamespace q \"urn:b\"\n")
}

test "a namespace can't put a control character in the schema" {
  expect text_from([`<r xmlns="urn:&#x9b;2J"/>`]).contains(`namespace "urn:\u009b2J"`)
}

// Some of these are also words of the schema's own syntax.
const tags = ["a", "b", "any", "document", "namespace", "p:a", "q:a", "é.1"]
const values = ["", "", "1", "2", "3", "1.5", "true", "2024-01-31", "n/a", "#\n}", "&#x202e;"]

const attributes = [
  "",
  "",
  ` k=""`,
  ` k="1" p:k="x"`,
  ` xml:lang="en"`,
  ` xmlns="urn:p#"`,
  ` xmlns=""`,
  ` xmlns:q="urn:p#"`,
]

fn random_element(edit rng: random.Rng, tag: Str, depth: Int) -> Text {
  var xml = "<{tag}{pick(edit rng, attributes)}"
  if depth == 0 { xml.add(` xmlns:p="urn:p#"`) }
  if depth == 0 and not xml.contains("xmlns:q") { xml.add(` xmlns:q="urn:q"`) }
  xml.add(">{pick(edit rng, values)}")
  for _ in 0..rng.below(5 - 2 * depth) {
    child = pick(edit rng, tags)
    xml.add(random_element(edit rng, child, depth + 1))
  }

  "{xml}</{tag}>"
}

fn random_samples(edit rng: random.Rng) -> List<Text> {
  var samples = List<Text>()
  for _ in 0..=rng.below(6) {
    root = pick(edit rng, ["a", "a", "p:a", "document"])
    samples.push(random_element(edit rng, root, 0))
  }

  samples
}

fn random_options(edit rng: random.Rng) -> CodeOptions {
  var options = CodeOptions {}
  for _ in 0..rng.below(3) {
    options.forced.add(pick(edit rng, ["a", "any", "document", "@k"]))
  }

  options
}

test "every sample passes the schema that's read from the text" (seed: u64) {
  var rng = random.new(seed)
  samples = random_samples(edit rng)
  saved = read_schema(text_from(samples, random_options(edit rng)))
  for xml in samples {
    expect Checker(saved.schema).findings(Document.parse(xml)) == []
  }
}

test "shuffling the samples doesn't change a byte of the text" (seed: u64) {
  var rng = random.new(seed)
  var samples = random_samples(edit rng)
  options = random_options(edit rng)
  before = text_from(samples, options)
  rng.shuffle(edit samples)
  expect text_from(samples, options) == before
}

test "wherever a sample has a character, the text is safe to show and the sample passes" {
  code = each(9, 10, 13, 0x7f, 0x85, 0x9b, 0xe9, 0x200f, 0x2028, 0x202e, 0x2066, 0x1f600, 0x10fe80)
  xml = each("<r>a%b</r>", "<r k='%'/>", "<r xmlns='%'/>", "<r xmlns:p='%' p:k=''/>")
    .replace("%", "&#{code};")
  text = text_from([xml])
  expect text.char_list().all(char => char == '\n' or not char.is_unsafe_to_print())
  expect Checker(read_schema(text).schema).findings(Document.parse(xml)) == []
}

// The words of each line, so that the columns' widths don't count.
fn rows_of(text: Str) -> List<Text> { text.lines().map(line => line.words().list().join(" ")) }

// The schema that `--kind` should give. The lines of `name` are as in `unlisted`, which has no
// lists, but with `kind`. All other lines are as in `usual`.
fn expected_rows(usual: Str, unlisted: Str, name: Str, kind: Kind) -> List<Text> {
  var rows = rows_of(usual)
  for at, row in rows_of(unlisted) {
    (content, comment) = row.cut_text(" # ")
    (label, kinds) = content.cut(' ')
    (prefix, local) = label.trim_prefix(`{}`).trim_chars(ascii_set("?+*")).cut(':')
    bare: Text = if local is some(rest) {
      if prefix.starts_with("@") { "@{rest}" } else { rest }
    } else {
      prefix
    }

    is_field = usual.lines()[at].starts_with(" ") and kinds != `order {`
    if not is_field or bare != name { continue }
    rows[at] = label
    if (kinds else "empty").starts_with("empty") { rows[at].add(" empty |") }
    rows[at].add(" {kind.name}")
    if comment is some(remarks) { rows[at].add(" # {remarks}") }
  }

  rows
}

test "a forced kind changes just its own lines, and every sample still passes" (seed: u64) {
  var rng = random.new(seed)
  drawn = random_samples(edit rng)

  // Ten copies of each sample are enough for some fields to earn lists.
  var samples = List.filled(1 + 9 * rng.below(2), drawn).flat_map(all => all)
  name = pick(edit rng, ["a", "b", "any", "document", "é.1", "@k", "@lang"])
  kind = [Kind.text, :text, :decimal, :integer, :date][rng.below(5)]
  forced = KindOptions { forced: Map.of_pairs([(name, kind)]) }
  survey = survey_of(samples)
  if not forced.misfits(survey.counts).is_empty() { return }

  text = survey.learn(forced).text
  unlisted = text_from(samples, CodeOptions { max_codes: 0 })
  expect rows_of(text) == expected_rows(survey.learn().text, unlisted, name, kind)

  checker = Checker(read_schema(text).schema)
  for xml in drawn { expect checker.findings(Document.parse(xml)) == [] }
  rng.shuffle(edit samples)
  expect survey_of(samples).learn(forced).text == text
}
