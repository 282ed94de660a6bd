// Keeps a few example values of each kind for each field.
import json
import printf
import xxh
import ./elements { Element, Place }
import ./kinds { Kind }

const examples_per_kind = 2
const longest_example = 30  // bytes

// The values with the lowest hashes are kept. That's as fair as a random choice, and doesn't depend
// on the order in which they were seen.
data Example { hash: u64, text: Text }

Example is Ordered

pub type Examples { by_place: Map<Place, Map<(Text, Kind), List<Example>>> }

pub fn Examples.new() -> Examples { Examples { by_place: Map() } }

pub fn Examples.add(edit self, element: Element) {
  if element.fields.is_empty() { return }
  edit by_field = @by_place.get_or_insert(element.place, Map())
  for field in element.fields {
    if field.kind == :empty { continue }
    text = shortened(field.value)
    example = Example { hash: xxh.xxh64(text), text }
    edit kept = by_field.get_or_insert((field.name, field.kind), [])
    at = kept.partition_point(other => other < example)
    if at < examples_per_kind and kept.get(at) != example {
      kept.insert(at, example)
      kept.truncate(examples_per_kind)
    }
  }
}

fn shortened(value: Str) -> Text {
  if value.size <= longest_example { value } else { "{value.first_bytes(longest_example)}…" }
}

// Returns quoted examples of these kinds: several if there's one kind, and otherwise one of each.
pub fn Examples.quoted(self, place: Place, name: Str, kinds: [Kind]) -> List<Text> {
  by_field = @by_place.get(place) else return []
  groups = kinds.filter_map(kind => by_field.get((name, kind)))
  shown = if groups.size == 1 { groups[0] } else { groups.map(group => group[0]) }
  shown.map(example => quote(example.text))
}

// Makes a value from a file short, and safe to show on one line.
pub fn excerpt(value: Str) -> Text { quote(shortened(value)) }

fn quote(text: Str) -> Text { printf.replace_control_chars(json.quote(text)) }
