// What can be said about one element's fields. Learning counts these facts, and checking reports
// those that a rule forbids.
import ./elements { Element, Field, Place, is_attribute }
import ./kinds { Kind }

pub type Fact =
  | has(name: Text)
  | repeats(name: Text)
  | holds(name: Text, kind: Kind)
  | precedes(first: Text, second: Text)  // The second child comes directly after the first.

// What a report can say about an element. `check` reports the shapes that a schema forbids, and
// `learn` those that are rare. `has_value` is only said of a field whose line has codes.
pub type Shape = shows(Fact) | missing(name: Text) | has_value(name: Text, value: Text)

// Whether it says anything about order that these two fields are next to each other.
pub fn is_ordered_pair(first: Str, second: Str) -> Bool {
  first != second and not is_attribute(first) and not is_attribute(second)
}

pub spec fn shows(fields: [Field], fact: Fact) -> Bool {
  match fact {
    :has(name) => fields.any(field => field.name == name)
    :repeats(name) => fields.count(field => field.name == name) > 1
    :holds(name, kind) => fields.any(field => field.name == name and field.kind == kind)
    :precedes(first, second) => is_ordered_pair(first, second)
      and any i in 1..fields.size { fields[i - 1].name == first and fields[i].name == second }
  }
}

pub spec fn ever(seen: [Element], place: Place, fact: Fact) -> Bool {
  any element in seen { element.place == place and shows(element.fields, fact) }
}

pub spec fn invariably(seen: [Element], place: Place, fact: Fact) -> Bool {
  every element in seen { element.place != place or shows(element.fields, fact) }
}

pub fn facts_of(fields: [Field]) -> Set<Fact> {
  claim every fact: Fact { result.has(fact) == shows(fields, fact) }

  var facts = Set<Fact>()
  for at, field in fields {
    invariant every fact: Fact { facts.has(fact) == shows(fields[..at], fact) }

    facts.add(if facts.has(:has(field.name)) { :repeats(field.name) } else { :has(field.name) })
    facts.add(:holds(field.name, field.kind))
    if at > 0 and is_ordered_pair(fields[at - 1].name, field.name) {
      facts.add(:precedes(fields[at - 1].name, field.name))
    }
  }

  facts
}

// Different facts have different keys, so a set of them has only one sorted order.
pub fn Fact.sort_key(self) -> (Int, Text, Text, Int) {
  match self {
    :has(name) => (0, name, "", 0)
    :repeats(name) => (1, name, "", 0)
    :holds(name, kind) => (2, name, "", Int(kind))
    :precedes(first, second) => (3, first, second, 0)
  }
}
