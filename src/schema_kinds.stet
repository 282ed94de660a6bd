// Puts the kinds that `--kind` sets into a schema.
part of schema

// Each kind that's given takes the place of its field's kinds, apart from `empty`. That has to
// stay, or a sample with an empty value would fail.
pub fn Schema.with_kinds(take self, given: KindOptions) -> Schema {
  claim result.sets_kinds_in(old self, given)

  for _, edit rule in @rules { rule.set_kinds(given) }
  self
}

// It says just what `learned` does, except for the kinds that are given.
pub spec fn Schema.sets_kinds_in(self, learned: Schema, given: KindOptions) -> Bool {
  (every place: Place { @rules.has(place) == learned.rules.has(place) })
    and every place, rule in @rules {
      learned.rules.get(place) is some(was) and rule.sets_kinds_in(was, given)
    }
}

fn Rule.set_kinds(edit self, given: KindOptions) {
  claim @sets_kinds_in(old self, given)

  for name, edit slot in @slots {
    if given.kind_for(name) is some(kind) { slot.set_kind(kind) }
  }
}

pub spec fn Rule.sets_kinds_in(self, learned: Rule, given: KindOptions) -> Bool {
  (every name: Text { @slots.has(name) == learned.slots.has(name) })
    and every name, slot in @slots {
      learned.slots.get(name) is some(was) and match given_kind(given, name) {
        some(kind) => slot.sets_kind_in(was, kind)
        none => identical(slot, was)
      }
    }
}

fn Slot.set_kind(edit self, given: Kind) {
  claim @sets_kind_in(old self, given)

  @kinds.retain(kind => kind == :empty)
  @kinds.push_unique(given)
}

spec fn Slot.sets_kind_in(self, learned: Slot, given: Kind) -> Bool {
  identical(self, Slot { ..learned, kinds: @kinds }) and @has_given_kind(learned, given)
}

pub spec fn Slot.has_given_kind(self, learned: Slot, given: Kind) -> Bool {
  every kind: Kind {
    @kinds.has(kind) == (kind == given or (kind == :empty and learned.kinds.has(kind)))
  }
}

// Fields still pass once kinds are given, so long as those suit their values.
pub proof fn kinds_allow(rule: Rule, learned: Rule, given: KindOptions, fields: [Field]) {
  require rule.sets_kinds_in(learned, given), learned.allows(fields)
  require every field in fields { given.suits(field.name, field.kind) }
  claim rule.allows(fields)
}
