// Puts lists of codes into a schema.
part of schema

// `codes` is empty if the field gets no list.
pub data FieldList { place: Place, name: Text, codes: List<Text> }

// Each list takes the place of its field's kinds, apart from `empty`.
pub fn Schema.with_lists(take self, lists: [FieldList]) -> Schema {
  proved require @has_no_codes()
  claim result.differs_only_by_lists(old self) and result.takes_codes_from(lists)

  for at, list in lists {
    invariant @differs_only_by_lists(old self) and @takes_codes_from(lists[..at])

    if not list.codes.is_empty() { @rules[list.place].slots[list.name].set_list(list.codes) }
  }

  self
}

// It says just what `plain` does, except where codes have taken the place of kinds.
pub spec fn Schema.differs_only_by_lists(self, plain: Schema) -> Bool {
  (every place: Place { @rules.has(place) == plain.rules.has(place) })
    and every place, rule in @rules {
      plain.rules.get(place) is some(was) and rule.differs_only_by_lists(was)
    }
}

pub spec fn Rule.differs_only_by_lists(self, plain: Rule) -> Bool {
  (every name: Text { @slots.has(name) == plain.slots.has(name) }) and every name, slot in @slots {
    plain.slots.get(name) is some(was)
      and if slot.codes.is_empty() { identical(slot, was) } else { slot.keeps_marks_and_empty(was) }
  }
}

// Each slot has the codes of its entry in `lists`, or none if it has no entry.
pub spec fn Schema.takes_codes_from(self, lists: [FieldList]) -> Bool {
  every place, rule in @rules {
    every name, slot in rule.slots {
      if any list in lists { list.place == place and list.name == name } {
        any list in lists {
          list.place == place and list.name == name and slot.has_just_codes(list.codes)
        }
      } else {
        slot.codes.is_empty()
      }
    }
  }
}

fn Slot.set_list(edit self, codes: [Text]) {
  claim @keeps_marks_and_empty(old self) and @has_just_codes(codes)

  @kinds.retain(kind => kind == :empty)
  @codes = Set.of(codes)
}

spec fn Slot.keeps_marks_and_empty(self, plain: Slot) -> Bool {
  @has_marks_of(plain) and every kind: Kind {
    @kinds.has(kind) == (kind == :empty and plain.kinds.has(kind))
  }
}

pub spec fn Slot.has_just_codes(self, codes: [Text]) -> Bool {
  opaque
  @codes.is_empty() == codes.is_empty() and every code: Text { @codes.has(code) == codes.has(code) }
}

// Fields still pass once there are lists, so long as those have their values.
pub proof fn lists_allow(rule: Rule, plain: Rule, fields: [Field]) {
  require rule.differs_only_by_lists(plain), plain.allows(fields)
  require every _, slot in plain.slots { slot.codes.is_empty() }
  require every field in fields {
    if rule.slots.get(field.name) is some(slot) {
      slot.codes.is_empty() or field.kind == :empty or slot.codes.has(field.value)
    }
  }

  claim rule.allows(fields)
}
