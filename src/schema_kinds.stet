// Puts the kinds that `--kind` forces into a schema.
part of schema

// Each kind that's forced takes the place of its field's kinds, apart from `empty`. That has to
// stay, or a sample with an empty value would fail.
pub fn Schema.with_kinds(take self, forced: KindOptions) -> Schema {
  claim result.sets_kinds_in(old self, forced)

  for _, edit rule in @rules { rule.set_kinds(forced) }
  self
}

// It says just what `learned` does, except for the kinds that are forced.
pub spec fn Schema.sets_kinds_in(self, learned: Schema, forced: KindOptions) -> Bool {
  (every place: Place { @rules.has(place) == learned.rules.has(place) })
    and every place, rule in @rules {
      learned.rules.get(place) is some(was) and rule.sets_kinds_in(was, forced)
    }
}

fn Rule.set_kinds(edit self, forced: KindOptions) {
  claim @sets_kinds_in(old self, forced)

  for name, edit slot in @slots {
    if forced.kind_for(name) is some(kind) { slot.set_kind(kind) }
  }
}

pub spec fn Rule.sets_kinds_in(self, learned: Rule, forced: KindOptions) -> Bool {
  (every name: Text { @slots.has(name) == learned.slots.has(name) })
    and every name, slot in @slots {
      learned.slots.get(name) is some(was) and match forced_kind(forced, name) {
        some(kind) => slot.sets_kind_in(was, kind)
        none => identical(slot, was)
      }
    }
}

fn Slot.set_kind(edit self, forced: Kind) {
  claim @sets_kind_in(old self, forced)

  @kinds.retain(kind => kind == :empty)
  @kinds.push_unique(forced)
}

spec fn Slot.sets_kind_in(self, learned: Slot, forced: Kind) -> Bool {
  identical(self, Slot { ..learned, kinds: @kinds }) and @has_forced_kind(learned, forced)
}

pub spec fn Slot.has_forced_kind(self, learned: Slot, forced: Kind) -> Bool {
  every kind: Kind {
    @kinds.has(kind) == (kind == forced or (kind == :empty and learned.kinds.has(kind)))
  }
}

// Fields still pass once kinds are forced, so long as those suit their values.
pub proof fn kinds_allow(rule: Rule, learned: Rule, forced: KindOptions, fields: [Field]) {
  require rule.sets_kinds_in(learned, forced), learned.allows(fields)
  require every field in fields { forced.suits(field.name, field.kind) }
  claim rule.allows(fields)
}
