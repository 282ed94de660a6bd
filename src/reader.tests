import random
import ./check { Checker }
import ./elements { Document }
import ./helpers { pick }

test "a schema that was edited by hand is read" {
  file = read_schema(
    "\u{feff}namespace p \"urn:p#\"\r\n# hello\r\ndocument\r\n\tr\r\n\r\n/r # root\n"
      + " @p:k? date|empty\n any  order \{\n  a+ text # b\n  b*\n }\n c\n"
  )

  slots = file.schema.rules[document_place.child("r")].slots
  expect slots.keys() == [`@{urn:p#}k`, "a", "b", "c"]
  expect slots.values() == [
    Slot { is_required: false, may_repeat: false, kinds: [:date, :empty], step: 0 },
    Slot { is_required: true, may_repeat: true, kinds: [:text], step: 1 },
    Slot { is_required: false, may_repeat: true, kinds: [:empty], step: 1 },
    Slot { is_required: true, may_repeat: false, kinds: [:empty], step: 3 },
  ]
}

fn mistake_in(text: Str) -> (Int, Mistake)? {
  _ = read_schema(text) catch e { return (e.line_number, e.mistake) }
  none
}

test mistake_in {
  ""                                         => (1, :no_document)
  "/r\n  a"                                  => (2, :no_document)
  "namespace urn:a"                          => (1, :bad_namespace)
  "namespace \"a"                            => (1, :bad_namespace)
  "namespace \"a\"\nnamespace \"b\""         => (2, :repeated_namespace)
  "namespace p \"a\"\nnamespace p \"b\""     => (2, :repeated_namespace)
  "document\nnamespace \"a\""                => (2, :late_namespace)
  "<order/>"                                 => (1, :bad_name)
  "order"                                    => (1, :bad_heading)
  "document\ndocument"                       => (2, :repeated_block)
  "  a"                                      => (1, :outside_block)
  "document\n  p:a"                          => (2, :bad_name)
  "document\n  a\n  a?"                      => (3, :repeated_name)
  "document\n  a number"                     => (2, :bad_kind)
  "document\n  a date time"                  => (2, :bad_kind)
  "document\n  any order \{\n  a"            => (3, :unclosed_group)
  "document\n  any order \{\n/a"             => (3, :unclosed_group)
  "document\n  any order \{\n  any order \{" => (3, :unclosed_group)
  "document\n  }"                            => (2, :unopened_group)
}

fn choices_in(text: Str) -> (List<Kind>, List<Text>) {
  slot = read_schema("document\n  a  {text}").schema.rules[document_place].slots["a"]
  (slot.kinds, slot.codes.keys())
}

test choices_in {
  `"b" | "a" | "b"`             => ([], ["b", "a"])
  `"n/a"|integer |"text"|empty` => ([:integer, :empty], ["n/a", "text"])
  `"x  # | y" # or "z"`         => ([], ["x  # | y"])
  `"\"#" | "\\" | "\\\"|"# "`   => ([], [`"#`, `\`, `\"|`])
  `"\u00e9\n\ud83d\ude00"`      => ([], ["é\n\u{1f600}"])
  `"\u00a0"`                    => ([], ["\u{a0}"])
  `text  # 5" wide | "x"`       => ([:text], [])
  `# "x"`                       => ([:empty], [])
}

fn mistake_in_choices(text: Str) -> (Int, Mistake)? { mistake_in("document\n  a  {text}\n  b") }

test mistake_in_choices {
  `"EUR`           => (2, :bad_code)
  `"EUR\" # x`     => (2, :bad_code)
  `"EUR" "USD"`    => (2, :bad_code)
  `"EUR" text`     => (2, :bad_code)
  `"\x"`           => (2, :bad_code)
  `"\ud800"`       => (2, :bad_code)
  "\"a\tb\""       => (2, :bad_code)
  `""`             => (2, :empty_code)
  `" "`            => (2, :padded_code)
  `"EUR" | " USD"` => (2, :padded_code)
  `"EUR\n"`        => (2, :padded_code)
  `"EUR" |`        => (2, :bad_kind)
  `text "EUR"`     => (2, :bad_kind)
  `'EUR'`          => (2, :bad_kind)
}

test "a damaged list is read or refused, and never panics" (position: u16, patch: Text) {
  letters = `"a#" | date | "\"|\u00e9\\" # "b"`
  at = Int(position) % letters.size
  _ = mistake_in_choices(letters[..at] + patch + letters[at + 1..])
}

test "damaged text is read or refused, and never panics" (position: u16, patch: Text) {
  letters = "namespace p \"u\"\ndocument\n r\n/r\n @p:k? date | empty\n any order \{\n a+\n }\n"
  at = Int(position) % letters.size
  _ = mistake_in(letters[..at] + patch + letters[at + 1..])
}

// The rest of this file is a model of README.md's "Reading a schema", on names as they're spelled
// there. It shares no code with the reader or the checker.

// Lines with the same `group` are in one `any order`.
data Line { name: Text, mark: Text, kinds: List<Text>, codes: List<Value>, group: Int }

// The lines under each heading.
type Blocks = Map<Text, List<Line>>

table Value | xml: Str           | passes_as: Str {
  empty     | " "                | "empty"
  boolean   | "true"             | "boolean text"
  integer   | "-7"               | "integer decimal text"
  decimal   | "9.50"             | "decimal text"
  date      | "2026-12-31"       | "date text"
  time      | "09:30"            | "time text"
  datetime  | "2026-12-31T09:30" | "datetime text"
  text      | "n/a"              | "text"
  zero_led  | "-07"              | "integer decimal text"
  shouted   | " N/A "            | "text"
  syntax    | "x#|y"             | "text"
}

// An attribute or an element of a delivery.
data Item { name: Text, value: Value, inner: List<Item> }

fn obeys(blocks: Blocks, heading: Str, items: [Item]) -> Bool {
  lines = blocks.get(heading) else return items.is_empty()
  for line in lines {
    count = items.count(item => item.name == line.name)
    is_right = match line.mark {
      "?" => count <= 1
      "+" => count >= 1
      "*" => true
      else => count == 1
    }

    if not is_right { return false }
  }

  var groups = List<Int>()
  for item in items {
    line = lines.first_where(line => line.name == item.name) else return false
    is_listed =
      item.value.passes_as.words().any(kind => line.kinds.has(kind)) or line.codes.has(item.value)
    is_bare = line.kinds.is_empty() and line.codes.is_empty()
    if not (is_listed or (is_bare and item.value == :empty)) { return false }
    if item.name.starts_with("@") { continue }
    groups.push(line.group)
    if not obeys(blocks, heading_below(heading, item.name), item.inner) { return false }
  }

  groups.is_sorted()
}

fn heading_below(heading: Str, name: Str) -> Text { "{heading.cut('/').1 else ""}/{name}" }

const tags = ["a", "p:a", `{}c`, "any", "document", "namespace"]
const tags_and_attributes = ["a", "b", "p:a", `{}c`, "any", "document", "namespace", "@a", "@p:a"]

fn draw_block(edit rng: random.Rng, edit blocks: Blocks, heading: Str, depth: Int) {
  var lines = List<Line>(), group = 0
  for _ in 0..if depth == 0 { 1 } else { rng.below(9 - 3 * depth) } {
    name = if depth == 0 { pick(edit rng, tags) } else { pick(edit rng, tags_and_attributes) }
    if lines.any(line => line.name == name) { continue }
    mark = pick(edit rng, ["", "?", "+", "*"])
    var kinds = List<Text>()
    for _ in 0..rng.below(3) { kinds.push(Kind.all[rng.below(Kind.all.size)].name) }
    var codes = List<Value>()
    for _ in 1..rng.below(5) { codes.push(Value.all[1 + rng.below(Value.all.size - 1)]) }
    group += rng.below(2)
    lines.push(Line { name, mark, kinds, codes, group })
  }

  blocks[heading] = lines
  for line in lines {
    if depth == 0 or (depth == 1 and not line.name.starts_with("@") and rng.below(2) == 0) {
      draw_block(edit rng, edit blocks, heading_below(heading, line.name), depth + 1)
    }
  }
}

// Writes the blocks as a person might: in any order, with any spacing, and with comments.
fn typed(edit rng: random.Rng, blocks: Blocks) -> Text {
  var headings = blocks.keys(), text = ""
  rng.shuffle(edit headings)
  for heading in headings {
    var rows: List<Text> = [heading]
    for group in blocks[heading].chunks_by(line => line.group) {
      has_braces = group.size > 1 or rng.below(4) == 0
      if has_braces { rows.push(` any order {`) }
      for line in group {
        bar = pick(edit rng, ["|", " | ", "| "])
        var choices = line.kinds + line.codes.map(code => "\"{code.xml.trim()}\"")
        rng.shuffle(edit choices)
        rows.push(" {line.name}{line.mark} {choices.join(bar)}")
      }

      if has_braces { rows.push(" }") }
    }

    for row in rows {
      text.add(row.replace(" ", pick(edit rng, [" ", "\t", "    "])))
      text.add(pick(edit rng, ["\n", "\r\n", " \n\n", "# b? text\n", "\n# /a\n", "\n  # }\n"]))
    }
  }

  text
}

// Mostly keeps to the block, so that a delivery that fails tends to have just one thing wrong.
fn draw_items(edit rng: random.Rng, blocks: Blocks, heading: Str, depth: Int) -> List<Item> {
  var items = List<Item>()
  if depth < 4 and blocks.get(heading) is some(lines) {
    for line in lines {
      count = if line.mark == "*" or rng.below(6) == 0 { rng.below(3) } else { 1 }
      for _ in 0..count {
        var value = Value.from_name(rng.choice(line.kinds) else "empty") else panic("it's a kind")
        if rng.choice(line.codes) is some(code) and (line.kinds.is_empty() or rng.below(2) == 0) {
          value = code
        }

        if rng.below(12) == 0 { value = Value.all[rng.below(Value.all.size)] }
        inner = draw_items(edit rng, blocks, heading_below(heading, line.name), depth + 1)
        items.push(Item { name: line.name, value, inner })
        if line.name.starts_with("@") { break }  // XML has no way to repeat an attribute.
      }
    }
  }

  extra = pick(edit rng, tags_and_attributes)
  if rng.below(30) == 0 and not items.any(item => item.name == extra) {
    items.push(Item { name: extra, value: :empty, inner: [] })
  }

  if items.size > 1 and rng.below(3) == 0 {
    items.swap(rng.below(items.size), rng.below(items.size))
  }

  items
}

// A delivery has its own prefix for the namespace that the schema calls p.
fn Item.xml(self, default_uri: Str) -> Text {
  name = @name.replace("p:", "q:").trim_prefix(`{}`)
  if name.strip_prefix("@") is some(attribute) { return " {attribute}='{@value.xml}'" }

  var opening = "{name} xmlns:q='urn:p#'", children = ""
  opening.add(" xmlns='{if @name.starts_with(`{}`) { "" } else { default_uri }}'")
  for item in @inner {
    xml = item.xml(default_uri)
    if item.name.starts_with("@") { opening.add(xml) } else { children.add(xml) }
  }

  "<{opening}>{children}{@value.xml}</{name}>"
}

test "an edited schema passes just the deliveries that README.md says" (seed: u64) {
  var rng = random.new(seed), blocks = Blocks()
  draw_block(edit rng, edit blocks, "document", 0)
  default_uri = pick(edit rng, ["", "urn:d"])
  declared = if default_uri == "" { "" } else { "namespace \"urn:d\"\n" }
  saved = read_schema("{declared}namespace p \"urn:p#\"\n{typed(edit rng, blocks)}")

  for _ in 0..20 {
    roots = draw_items(edit rng, blocks, "document", 0)
    root = roots.first_where(item => not item.name.starts_with("@")) else continue
    found = Checker(saved.schema).findings(Document.parse(root.xml(default_uri)))
    expect found.is_empty() == obeys(blocks, "document", [root])
  }
}
