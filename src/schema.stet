// What a schema is, and what it means to keep to one.
import ./elements { Element, Field, Place, is_attribute }
import ./kind_options { KindOptions, given_kind }
import ./kinds { Kind, accepts }

// What a rule says about one attribute or child. Children come in the order of their steps, and
// those that share a step may come in any order. `codes` are the values that pass whatever their
// kind, in the order in which they're written.
pub data Slot {
  is_required: Bool,
  may_repeat: Bool,
  kinds: List<Kind>,
  codes: Set<Text> = Set(),
  step: Int,
}

pub fn Slot.takes(self, found: Kind) -> Bool {
  // The checker and `allows` both call this, so it has a claim of its own.
  claim result
    == (@kinds.has(found)
      or (found == :integer and @kinds.has(:decimal))
      or (found != :empty and @kinds.has(:text)))

  @kinds.any(listed => accepts(listed, found))
}

pub fn Slot.admits(self, field: Field) -> Bool { @takes(field.kind) or @codes.has(field.value) }

// The slots are in the order in which they're written.
pub data Rule { slots: Map<Text, Slot> = Map() }

// An element whose place has no rule can't have attributes or children.
pub data Schema { rules: Map<Place, Rule> = Map() }

pub spec fn Schema.slot_at(self, place: Place, name: Text) -> Slot? {
  (try @rules.get(place)).slots.get(name)
}

// Each kind that's given takes the place of its field's kinds, apart from `empty`. That has to
// stay, or a sample with an empty value would fail.
pub fn Schema.with_kinds(take self, given: KindOptions) -> Schema {
  claim result.sets_kinds_in(old self, given)

  for _, edit rule in @rules { rule.set_kinds(given) }
  self
}

fn Rule.set_kinds(edit self, given: KindOptions) {
  claim @sets_kinds_in(old self, given)

  for name, edit slot in @slots {
    if given.kind_for(name) is some(kind) { slot.set_kind(kind) }
  }
}

fn Slot.set_kind(edit self, given: Kind) {
  claim @sets_kind_in(old self, given)

  @kinds.retain(kind => kind == :empty)
  @kinds.push_unique(given)
}

pub spec fn Slot.has_marks_of(self, other: Slot) -> Bool {
  @is_required == other.is_required and @may_repeat == other.may_repeat and @step == other.step
}

pub spec fn Slot.has_given_kind(self, learned: Slot, given: Kind) -> Bool {
  every kind: Kind {
    @kinds.has(kind) == (kind == given or (kind == :empty and learned.kinds.has(kind)))
  }
}

spec fn Slot.sets_kind_in(self, learned: Slot, given: Kind) -> Bool {
  identical(self, Slot { ..learned, kinds: @kinds }) and @has_given_kind(learned, given)
}

pub spec fn Rule.sets_kinds_in(self, learned: Rule, given: KindOptions) -> Bool {
  (every name: Text { @slots.has(name) == learned.slots.has(name) })
    and every name, slot in @slots {
      learned.slots.get(name) is some(was) and match given_kind(given, name) {
        some(kind) => slot.sets_kind_in(was, kind)
        none => identical(slot, was)
      }
    }
}

// It says just what `learned` does, except for the kinds that are given.
pub spec fn Schema.sets_kinds_in(self, learned: Schema, given: KindOptions) -> Bool {
  (every place: Place { @rules.has(place) == learned.rules.has(place) })
    and every place, rule in @rules {
      learned.rules.get(place) is some(was) and rule.sets_kinds_in(was, given)
    }
}

// Fields still pass once kinds are given, so long as those suit their values.
pub proof fn kinds_allow(rule: Rule, learned: Rule, given: KindOptions, fields: [Field]) {
  require rule.sets_kinds_in(learned, given), learned.allows(fields)
  require every field in fields { given.suits(field.name, field.kind) }
  claim rule.allows(fields)
}

// `codes` is empty if the field gets no list.
pub data FieldList { place: Place, name: Text, codes: List<Text> }

// Each list takes the place of its field's kinds, apart from `empty`.
pub fn Schema.with_lists(take self, lists: [FieldList]) -> Schema {
  proved require @has_no_codes()
  claim result.adds_lists_to(old self) and result.has_lists(lists)

  for at, list in lists {
    invariant @adds_lists_to(old self) and @has_lists(lists[..at])

    if not list.codes.is_empty() { @rules[list.place].slots[list.name].set_list(list.codes) }
  }

  self
}

fn Slot.set_list(edit self, codes: [Text]) {
  claim @is_list_for(old self) and @has_just(codes)

  @kinds.retain(kind => kind == :empty)
  @codes = Set.of(codes)
}

pub spec fn Slot.has_just(self, codes: [Text]) -> Bool {
  opaque
  @codes.is_empty() == codes.is_empty() and every code: Text { @codes.has(code) == codes.has(code) }
}

spec fn Slot.is_list_for(self, plain: Slot) -> Bool {
  @is_required == plain.is_required
    and @may_repeat == plain.may_repeat
    and @step == plain.step
    and every kind: Kind {
      @kinds.has(kind) == (kind == :empty and plain.kinds.has(kind))
    }
}

pub spec fn Schema.has_no_codes(self) -> Bool {
  every _, rule in @rules {
    every _, slot in rule.slots { slot.codes.is_empty() }
  }
}

pub spec fn Rule.adds_lists_to(self, plain: Rule) -> Bool {
  (every name: Text { @slots.has(name) == plain.slots.has(name) }) and every name, slot in @slots {
    plain.slots.get(name) is some(was)
      and if slot.codes.is_empty() { identical(slot, was) } else { slot.is_list_for(was) }
  }
}

// It says just what `plain` does, except where codes have taken the place of kinds.
pub spec fn Schema.adds_lists_to(self, plain: Schema) -> Bool {
  (every place: Place { @rules.has(place) == plain.rules.has(place) })
    and every place, rule in @rules {
      plain.rules.get(place) is some(was) and rule.adds_lists_to(was)
    }
}

pub spec fn Schema.has_lists(self, lists: [FieldList]) -> Bool {
  every place, rule in @rules {
    every name, slot in rule.slots {
      if any list in lists { list.place == place and list.name == name } {
        any list in lists {
          list.place == place and list.name == name and slot.has_just(list.codes)
        }
      } else {
        slot.codes.is_empty()
      }
    }
  }
}

// Fields still pass once there are lists, so long as those have their values.
pub proof fn lists_allow(rule: Rule, plain: Rule, fields: [Field]) {
  require rule.adds_lists_to(plain), plain.allows(fields)
  require every _, slot in plain.slots { slot.codes.is_empty() }
  require every field in fields {
    if rule.slots.get(field.name) is some(slot) {
      slot.codes.is_empty() or field.kind == :empty or slot.codes.has(field.value)
    }
  }

  claim rule.allows(fields)
}

// A Map remembers the order in which its keys arrived. This forgets the order of the places.
pub fn Schema.sorted(self) -> Schema {
  claim every place: Place { identical(result.rules.get(place), @rules.get(place)) }

  schema_of(@sorted_rules())
}

fn Schema.sorted_rules(self) -> List<(Place, Rule)> {
  @rules.keys().sorted().map(place => (place, @rules[place]))
}

fn schema_of(rules: [(Place, Rule)]) -> Schema { Schema { rules: Map.of(rules, pair => pair) } }

pub proof fn equal_schemas_sort_alike(a: Schema, b: Schema) {
  require every place: Place { identical(a.rules.get(place), b.rules.get(place)) }
  claim identical(a.sorted(), b.sorted())

  spec left = a.rules.keys().sorted()
  spec right = b.rules.keys().sorted()
  permutation_distinct(left, a.rules.keys(), place => place)
  permutation_distinct(right, b.rules.keys(), place => place)
  same_members_sorted(left, right, (x, y) => x < y)
  prove identical(a.sorted_rules(), b.sorted_rules())
}

pub spec fn Rule.allows(self, fields: [Field]) -> Bool {
  has_slots = every field in fields {
    @slots.get(field.name) is some(slot) and (slot.takes(field.kind) or slot.codes.has(field.value))
  }

  has_right_counts = every name, slot in @slots {
    count = fields.count(field => field.name == name)
    (count >= 1 or not slot.is_required) and (count <= 1 or slot.may_repeat)
  }

  is_in_order = every i in 1..fields.size {
    if @slots.get(fields[i - 1].name) is some(first)
        and @slots.get(fields[i].name) is some(second) {
      first.step <= second.step or is_attribute(fields[i - 1].name) or is_attribute(fields[i].name)
    }
  }

  has_slots and has_right_counts and is_in_order
}

pub spec fn Schema.allows(self, element: Element) -> Bool {
  if @rules.get(element.place) is some(rule) {
    rule.allows(element.fields)
  } else {
    element.fields.is_empty()
  }
}

// `allows` only compares neighbors. Since attributes come first, that puts any two children in
// order, however far apart they are.
pub proof fn children_keep_their_order(rule: Rule, fields: [Field], earlier: Size, later: Size) {
  require rule.allows(fields), earlier <= later < fields.size
  require every at in earlier..fields.size { not is_attribute(fields[at].name) }
  claim rule.slots[fields[earlier].name].step <= rule.slots[fields[later].name].step

  if earlier < later { children_keep_their_order(rule, fields, earlier, later - 1) }
}
