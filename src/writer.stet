// Writes a schema as text. reader.stet reads it back.
import json
import ./elements { Place, document_place, is_attribute }
import ./kinds { Kind }
import ./names { Namespaces }
import ./schema { Rule, Schema, Slot }

const legend = """
  # A block lists an element's attributes (@) and its children, in order, with their kinds of value.
  # a/b is an element b inside an a.   ? optional   + one or more   * any number

  """

// Longer cells stick out, so that one long name doesn't widen every line.
const widest_column = 40

// `comment` gives the remark at the end of a field's line.
pub fn write(schema: Schema, namespaces: Namespaces, comment: fn(Place, Str) -> Text) -> Text {
  var sections: List<Text> = [legend]
  if namespaces != Namespaces {} { sections.push(declarations(namespaces)) }
  for place in reading_order(schema) {
    lines = block(schema.rules[place], namespaces, name => comment(place, name))
    sections.push("{heading(place, namespaces)}\n{lines}")
  }

  sections.join("\n")
}

pub fn heading(place: Place, namespaces: Namespaces) -> Text {
  if place == document_place { return "document" }
  parent = if place.parent.is_empty() { "" } else { namespaces.spell(place.parent) }
  "{parent}/{namespaces.spell(place.name)}"
}

// `codes` are already worded.
pub fn choice_list(kinds: [Kind], codes: [Text]) -> Text {
  (kinds.map(kind => "{kind.name}") + codes).join(" | ")
}

fn declarations(namespaces: Namespaces) -> Text {
  var text = ""
  if namespaces.default_uri != "" {
    text.add("namespace {quote_whole(namespaces.default_uri)}\n")
  }

  for uri, prefix in namespaces.prefixes { text.add("namespace {prefix} {quote_whole(uri)}\n") }
  text
}

// JSON leaves some characters alone that would control a terminal, so those are escaped too.
pub fn quote_whole(text: Str) -> Text {
  var quoted = ""
  for char in json.quote(text).chars {
    if char.is_unsafe_to_print() {
      for unit in "{char}".to_utf16() { quoted.add("\\u{unit.hex(4)}") }
    } else {
      quoted.push_char(char)
    }
  }

  quoted
}

// The places that have rules, depth first from the document, as someone reading a file meets them.
fn reading_order(schema: Schema) -> List<Place> {
  var visited = Set<Place>(), waiting: List<Place> = [document_place]
  while waiting.pop() is some(place) {
    rule = schema.rules.get(place) else continue
    if visited.has(place) { continue }
    visited.add(place)
    for name in reverse rule.slots.keys() { waiting.push(place.child(name)) }
  }

  visited.keys()
}

data Line { label: Text, choices: Text = "", comment: Text = "" }

fn block(rule: Rule, namespaces: Namespaces, comment: fn(Str) -> Text) -> Text {
  var lines = List<Line>()
  entries = rule.slots.entry_list()
  for step in entries.chunks_by(entry => entry.value.step) {
    is_group = step.size > 1
    indent = if is_group { "    " } else { "  " }
    if is_group { lines.push(Line { label: `  any order {` }) }
    for MapEntry { key: name, value: slot } in step {
      lines.push(Line {
        label: "{indent}{namespaces.spell(name)}{mark(slot.is_required, slot.may_repeat)}",
        choices: shown_choices(name, slot),
        comment: comment(name),
      })
    }

    if is_group { lines.push(Line { label: "  }" }) }
  }

  aligned(lines)
}

table mark(is_required: Bool, may_repeat: Bool) -> Str {
  true  | false => ""
  false | false => "?"
  true  | true  => "+"
  false | true  => "*"
}

// A child that never has text of its own, as most containers don't, lists no kinds.
fn shown_choices(name: Str, slot: Slot) -> Text {
  if slot.kinds == [:empty] and slot.codes.is_empty() and not is_attribute(name) { return "" }
  choice_list(slot.kinds, slot.codes.map(code => quote_whole(code)))
}

fn aligned(lines: [Line]) -> Text {
  label_width = column_width(lines.map(line => line.label))
  choices_width = column_width(lines.map(line => line.choices))
  var text = ""
  for line in lines {
    var row = line.label.pad_end(label_width)
    if choices_width > 0 or line.choices != "" {
      row.add("  {line.choices.pad_end(choices_width)}")
    }

    if line.comment != "" { row.add("  # {line.comment}") }
    text.add("{row.trim_end()}\n")
  }

  text
}

fn column_width(cells: [Text]) -> Size {
  cells.map(cell => cell.char_count()).filter(width => width <= widest_column).max() else 0
}
