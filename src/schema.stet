// What a schema is, and what it means to keep to one. The parts have the two changes that `learn`
// makes to a schema once it's inferred.
part schema_kinds, schema_lists

import ./elements { Element, Field, Place, is_attribute }
import ./kind_options { KindOptions, forced_kind }
import ./kinds { Kind, accepts }

// An element whose place has no rule can't have attributes or children.
pub data Schema { rules: Map<Place, Rule> = Map() }

// The slots are in the order in which they're written.
pub data Rule { slots: Map<Text, Slot> = Map() }

// What a rule says about one attribute or child. Children come in the order of their steps, and
// those that share a step may come in any order. `codes` are the values that pass whatever their
// kind, in the order in which they're written.
pub data Slot {
  is_required: Bool,
  may_repeat: Bool,
  kinds: List<Kind>,
  codes: Set<Text> = Set(),
  step: Int,
}

pub spec fn Schema.allows(self, element: Element) -> Bool {
  if @rules.get(element.place) is some(rule) {
    rule.allows(element.fields)
  } else {
    element.fields.is_empty()
  }
}

pub spec fn Rule.allows(self, fields: [Field]) -> Bool {
  has_slots = every field in fields {
    @slots.get(field.name) is some(slot) and (slot.takes(field.kind) or slot.codes.has(field.value))
  }

  has_right_counts = every name, slot in @slots {
    count = fields.count(field => field.name == name)
    (count >= 1 or not slot.is_required) and (count <= 1 or slot.may_repeat)
  }

  is_in_order = every i in 1..fields.size {
    if @slots.get(fields[i - 1].name) is some(first)
        and @slots.get(fields[i].name) is some(second) {
      first.step <= second.step or is_attribute(fields[i - 1].name) or is_attribute(fields[i].name)
    }
  }

  has_slots and has_right_counts and is_in_order
}

pub fn Slot.takes(self, found: Kind) -> Bool {
  // The checker and `allows` both call this, so it has a claim of its own.
  claim result
    == (@kinds.has(found)
      or (found == :integer and @kinds.has(:decimal))
      or (found != :empty and @kinds.has(:text)))

  @kinds.any(listed => accepts(listed, found))
}

pub fn Slot.admits(self, field: Field) -> Bool { @takes(field.kind) or @codes.has(field.value) }

// `allows` only compares neighbors. Since attributes come first, that puts any two children in
// order, however far apart they are.
pub proof fn children_keep_their_order(rule: Rule, fields: [Field], earlier: Size, later: Size) {
  require rule.allows(fields), earlier <= later < fields.size
  require every at in earlier..fields.size { not is_attribute(fields[at].name) }
  claim rule.slots[fields[earlier].name].step <= rule.slots[fields[later].name].step

  if earlier < later { children_keep_their_order(rule, fields, earlier, later - 1) }
}

pub spec fn Schema.slot_at(self, place: Place, name: Text) -> Slot? {
  (try @rules.get(place)).slots.get(name)
}

pub spec fn Slot.has_marks_of(self, other: Slot) -> Bool {
  @is_required == other.is_required and @may_repeat == other.may_repeat and @step == other.step
}

pub spec fn Schema.has_no_codes(self) -> Bool {
  every _, rule in @rules {
    every _, slot in rule.slots { slot.codes.is_empty() }
  }
}

// A Map remembers the order in which its keys arrived. This forgets the order of the places.
pub fn Schema.sorted(self) -> Schema {
  claim every place: Place { identical(result.rules.get(place), @rules.get(place)) }

  schema_of(@sorted_rules())
}

fn Schema.sorted_rules(self) -> List<(Place, Rule)> {
  @rules.keys().sorted().map(place => (place, @rules[place]))
}

fn schema_of(rules: [(Place, Rule)]) -> Schema { Schema { rules: Map.of(rules, pair => pair) } }

pub proof fn equal_schemas_sort_alike(a: Schema, b: Schema) {
  require every place: Place { identical(a.rules.get(place), b.rules.get(place)) }
  claim identical(a.sorted(), b.sorted())

  spec left = a.rules.keys().sorted()
  spec right = b.rules.keys().sorted()
  permutation_distinct(left, a.rules.keys(), place => place)
  permutation_distinct(right, b.rules.keys(), place => place)
  same_members_sorted(left, right, (x, y) => x < y)
  prove identical(a.sorted_rules(), b.sorted_rules())
}
