// Keeps a few example values of each kind for each field.
import json
import printf
import xxh
import ./elements { Element, Field, Place }
import ./kinds { Kind }

const examples_per_kind = 2
const longest_example = 30  // bytes

// The values with the lowest hashes are kept. That's as fair as a random choice, and doesn't depend
// on the order in which they were seen.
data Example { hash: u64, text: Text }

Example is Ordered

fn example_of(value: Str) -> Example {
  text = shortened(value)
  Example { hash: xxh.xxh64(text), text }
}

// One place's examples, for each name and kind.
type ByField = Map<(Text, Kind), List<Example>>

// `seen` is every element that was added.
pub type Examples {
  by_place: Map<Place, ByField> = Map(),
  pub readonly seen: ProofOnly<List<Element>> = proof_only([]),
}
  claim every place: Place, name: Text, kind: Kind {
    are_lowest(
      kept_at(@by_place, place, name, kind),
      example => is_in(@seen, place, name, kind, example),
    )
  }

fn kept_for(by_field: ByField, name: Str, kind: Kind) -> [Example] {
  if by_field.get((name, kind)) is some(kept) { kept } else { [] }
}

fn kept_at(by_place: Map<Place, ByField>, place: Place, name: Str, kind: Kind) -> [Example] {
  if by_place.get(place) is some(by_field) { kept_for(by_field, name, kind) } else { [] }
}

spec fn gives(field: Field, name: Text, kind: Kind, example: Example) -> Bool {
  field.name == name
    and field.kind == kind
    and kind != :empty
    and is_example_of(field.value, example)
}

spec fn is_example_of(value: Text, example: Example) -> Bool {
  opaque
  example_of(value) returns _ and example_of(value) == example
}

spec fn is_in(seen: [Element], place: Place, name: Text, kind: Kind, example: Example) -> Bool {
  any element in seen {
    element.place == place and any field in element.fields { gives(field, name, kind, example) }
  }
}

spec fn is_short_list(kept: [Example]) -> Bool {
  kept.size <= examples_per_kind and every at in 1..kept.size { kept[at - 1] < kept[at] }
}

// The example is either kept, or beaten by all that there's room for.
spec fn accounts_for(kept: [Example], example: Example) -> Bool {
  kept.has(example) or (kept.size == examples_per_kind and kept[kept.size - 1] < example)
}

spec fn are_lowest(kept: [Example], was_seen: fn(Example) -> Bool) -> Bool {
  is_short_list(kept)
    and (every example in kept { was_seen(example) })
    and every example: Example { accounts_for(kept, example) or not was_seen(example) }
}

// `now` is what becomes of `was`, once the examples that pass `is_new` have been offered.
spec fn takes_in(was: [Example], now: [Example], is_new: fn(Example) -> Bool) -> Bool {
  is_short_list(now)
    and (every example in now { was.has(example) or is_new(example) })
    and every example: Example {
      if accounts_for(was, example) or is_new(example) { accounts_for(now, example) }
    }
}

pub fn Examples.new() -> Examples {
  claim result.seen.is_empty()

  Examples {}
}

pub fn Examples.add(edit self, element: Element) {
  claim @seen == old @seen + [element]

  if not element.fields.is_empty() {
    offer_all(edit @by_place.get_or_insert(element.place, Map()), element.fields)
  }

  @seen = proof_only(@seen + [element])
  prove every place: Place, name: Text, kind: Kind {
    takes_in(
      kept_at(old @by_place, place, name, kind),
      kept_at(@by_place, place, name, kind),
      example => is_in([element], place, name, kind, example),
    )
  }
}

fn offer_all(edit by_field: ByField, fields: [Field]) {
  proved require every name: Text, kind: Kind { is_short_list(kept_for(by_field, name, kind)) }
  claim takes_in_fields(old by_field, by_field, fields)

  for at, field in fields {
    invariant takes_in_fields(old by_field, by_field, fields[..at])

    if field.kind == :empty { continue }
    offer(edit by_field.get_or_insert((field.name, field.kind), []), example_of(field.value))
  }
}

spec fn takes_in_fields(was: ByField, now: ByField, fields: [Field]) -> Bool {
  every name: Text, kind: Kind {
    takes_in(kept_for(was, name, kind), kept_for(now, name, kind), example => any field in fields {
      gives(field, name, kind, example)
    })
  }
}

fn offer(edit kept: List<Example>, take example: Example) {
  proved require is_short_list(kept)
  claim takes_in(old kept, kept, other => other == old example)

  at = kept.partition_point(other => other < example)
  if at < examples_per_kind and kept.get(at) != example {
    kept.insert(at, example)
    kept.truncate(examples_per_kind)
  }
}

fn shortened(value: Str) -> Text {
  if value.size <= longest_example { value } else { "{value.first_bytes(longest_example)}…" }
}

// Returns quoted examples of these kinds: several if there's one kind, and otherwise one of each.
pub fn Examples.quoted(self, place: Place, name: Str, kinds: [Kind]) -> List<Text> {
  quote_some(kinds.map(kind => copy kept_at(@by_place, place, name, kind)))
}

fn quote_some(by_kind: [List<Example>]) -> List<Text> {
  groups = by_kind.filter(group => not group.is_empty())
  shown = if groups.size == 1 { groups[0] } else { groups.map(group => group[0]) }
  shown.map(example => quote(example.text))
}

// Makes a value from a file short, and safe to show on one line.
pub fn excerpt(value: Str) -> Text { quote(shortened(value)) }

fn quote(text: Str) -> Text { printf.replace_control_chars(json.quote(text)) }

// However the same elements were ordered, each field gets the same examples.
pub proof fn examples_ignore_order(
  a: Examples,
  b: Examples,
  place: Place,
  name: Text,
  kinds: [Kind],
) {
  require is_permutation(a.seen, b.seen)
  claim if a.quoted(place, name, kinds) returns first {
    if b.quoted(place, name, kinds) returns second { first == second }
  }

  prove every kind: Kind {
    identical(kept_at(a.by_place, place, name, kind), kept_at(b.by_place, place, name, kind))
  } by {
    same_are_kept(a, b, place, name, kind)
  }
}

proof fn same_are_kept(a: Examples, b: Examples, place: Place, name: Text, kind: Kind) {
  require is_permutation(a.seen, b.seen)

  spec left = kept_at(a.by_place, place, name, kind)
  spec right = kept_at(b.by_place, place, name, kind)
  claim identical(left, right)

  lowest_are_unique(left, right)
}

proof fn lowest_are_unique(a: [Example], b: [Example]) {
  require is_short_list(a), every example in b { accounts_for(a, example) }
  require is_short_list(b), every example in a { accounts_for(b, example) }
  claim identical(a, b)
}
