// Proves that `--kind` changes nothing about a field that it doesn't name.
part of survey

// With kinds forced, a schema has the same fields, marks and order as without. A field that's named
// has just its kind, and `empty` if it was ever so. Any other takes the same kinds and codes.
pub proof fn only_named_fields_change(
  survey: Survey,
  forced: KindOptions,
  place: Place,
  name: Text,
) {
  require survey.files.size > 0, forced.fits(survey.counts.seen)
  claim if survey.learn() returns usual {
    if survey.learn(forced) returns changed {
      match (usual.schema.slot_at(place, name), changed.schema.slot_at(place, name)) {
        (some(was), some(now)) => differs_just_by(now, was, forced_kind(forced, name))
        (was, now) => was is none and now is none
      }
    }
  }

  spec no_kinds = KindOptions {}
  if survey.learn() returns usual and survey.learn(forced) returns changed {
    spec seen = infer(survey.counts)
    slot_follows(
      survey,
      usual.schema,
      survey.inferred_with_kinds(no_kinds),
      seen,
      no_kinds,
      place,
      name,
    )
    slot_follows(
      survey,
      changed.schema,
      survey.inferred_with_kinds(forced),
      seen,
      forced,
      place,
      name,
    )
    if seen.slot_at(place, name) is some(inferred)
        and usual.schema.slot_at(place, name) is some(was)
        and changed.schema.slot_at(place, name) is some(now) {
      slots_differ(survey, now, was, inferred, place, name, forced_kind(forced, name))
    }
  }
}

spec fn differs_just_by(now: Slot, was: Slot, forced: Kind?) -> Bool {
  now.has_marks_of(was) and match forced {
    some(kind) => now.codes.is_empty() and now.has_forced_kind(was, kind)
    none => (every kind: Kind { now.kinds.has(kind) == was.kinds.has(kind) })
      and every code: Text { now.codes.has(code) == was.codes.has(code) }
  }
}

// `slot` is what becomes of `inferred`, once it has its forced kind or its list.
spec fn Survey.follows(
  self,
  slot: Slot,
  inferred: Slot,
  place: Place,
  name: Text,
  forced: Kind?,
) -> Bool {
  opaque
  slot.has_marks_of(inferred) and match forced {
    some(kind) => slot.codes.is_empty() and slot.has_forced_kind(inferred, kind)
    none => (every kind: Kind {
      slot.kinds.has(kind)
        == (inferred.kinds.has(kind) and (slot.codes.is_empty() or kind == :empty))
    })
      and any list: List<Text> {
        slot.has_just_codes(list) and is_right_list(list, @samples, place, name, @codes.options)
      }
  }
}

proof fn slot_follows(
  survey: Survey,
  schema: Schema,
  plain: Schema,
  seen: Schema,
  forced: KindOptions,
  place: Place,
  name: Text,
) {
  require schema.differs_only_by_lists(plain), plain.sets_kinds_in(seen, forced)
  require survey.justifies_codes_in(schema, forced)
  claim (schema.slot_at(place, name) is none) == (seen.slot_at(place, name) is none)
  claim if schema.slot_at(place, name) is some(slot)
      and seen.slot_at(place, name) is some(inferred) {
    survey.follows(slot, inferred, place, name, forced_kind(forced, name))
  }
}

proof fn slots_differ(
  survey: Survey,
  now: Slot,
  was: Slot,
  inferred: Slot,
  place: Place,
  name: Text,
  forced: Kind?,
) {
  require survey.follows(now, inferred, place, name, forced)
  require survey.follows(was, inferred, place, name, none)
  claim differs_just_by(now, was, forced)
}
