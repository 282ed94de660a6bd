// Gathers the shapes that only a few files have. rarity.stet says what that means, and
// rare_fields.stet, rare_codes.stet and rare_orders.stet each find one sort.
import ./elements { Document, Place }
import ./facts { Shape }
import ./rare_codes { covers_codes, rare_codes }
import ./rare_fields { covers_field, rare_shapes_of }
import ./rare_orders {
  covers_orders, has_attributes_first, is_in_a_group, is_rare_order, rare_orders,
}
import ./rarity { Percent, Rarity, lists }
import ./schema { Rule, Schema, Slot }
import ./survey { Survey }

// The shapes with the fewest files come first.
pub fn rarities(schema: Schema, survey: Survey, limit: Percent) -> List<Rarity> {
  // Each shape that's listed is rare, and comes with exactly the files that have it.
  claim every rarity in result { rarity.is_true_of(survey.samples, limit) }
  claim every place, rule in schema.rules {
    every name, slot in rule.slots {
      covers_slot(result, survey.samples, place, name, slot, limit)
    }
  }

  claim every place, rule in schema.rules {
    covers_orders(result, survey.samples, place, rule, limit)
  }

  var found = List<Rarity>()
  places = schema.rules.keys().sorted()
  for at, place in places {
    invariant every rarity in found { rarity.is_true_of(survey.samples, limit) }
    invariant every done in places[..at] {
      every name, slot in schema.rules[done].slots {
        covers_slot(found, survey.samples, done, name, slot, limit)
      }
    }

    invariant every done in places[..at] {
      covers_orders(found, survey.samples, done, schema.rules[done], limit)
    }

    rule = schema.rules[place]
    spec earlier = found
    fields = rare_in_slots(place, rule, survey, limit)
    found.extend(fields)
    orders = rare_orders(place, rule, survey, limit)
    found.extend(orders)
    proof stays_covered(earlier, found, survey.samples, limit)
    proof stays_covered(fields, found, survey.samples, limit)
    proof stays_covered(orders, found, survey.samples, limit)
  }

  prove every place, rule in schema.rules {
    every name, slot in rule.slots { covers_slot(found, survey.samples, place, name, slot, limit) }
  }

  prove every place, rule in schema.rules {
    covers_orders(found, survey.samples, place, rule, limit)
  }

  spec unsorted = found
  found.sort_by(rarity => rarity.files.size)
  proof stays_covered(unsorted, found, survey.samples, limit)
  found
}

fn rare_in_slots(place: Place, rule: Rule, survey: Survey, limit: Percent) -> List<Rarity> {
  claim every rarity in result { rarity.is_true_of(survey.samples, limit) }
  claim every name, slot in rule.slots {
    covers_slot(result, survey.samples, place, name, slot, limit)
  }

  var found = List<Rarity>()
  for name, slot in rule.slots {
    // The fields that are done stay covered as the list grows.
    invariant every done, its in rule.slots {
      _rest.has(done) or covers_slot(found, survey.samples, place, done, its, limit)
    }

    more = rare_in_slot(place, name, slot, survey, limit)
    found.extend(more)
    proof stays_covered(more, found, survey.samples, limit)
  }

  found
}

fn rare_in_slot(
  place: Place,
  name: Text,
  slot: Slot,
  survey: Survey,
  limit: Percent,
) -> List<Rarity> {
  claim every rarity in result { rarity.is_true_of(survey.samples, limit) }
  claim covers_slot(result, survey.samples, place, name, slot, limit)

  others = rare_shapes_of(place, name, survey.sightings[place], limit, survey.samples)
  if slot.codes.is_empty() { return others }
  others + rare_codes(place, name, others, survey, limit)
}

spec fn covers_slot(
  found: [Rarity],
  samples: [Document],
  place: Place,
  name: Text,
  slot: Slot,
  limit: Int,
) -> Bool {
  opaque
  covers_field(found, samples, place, name, limit)
    and (slot.codes.is_empty() or covers_codes(found, samples, place, name, limit))
}

// What's covered stays so, as the list grows or is sorted.
proof fn stays_covered(was: [Rarity], now: [Rarity], samples: [Document], limit: Int) {
  require every place: Place, shape: Shape {
    if lists(was, place, shape) { lists(now, place, shape) }
  }

  claim every place: Place, name: Text, slot: Slot {
    if covers_slot(was, samples, place, name, slot, limit) {
      covers_slot(now, samples, place, name, slot, limit)
    }
  }

  claim every place: Place, rule: Rule {
    if covers_orders(was, samples, place, rule, limit) {
      covers_orders(now, samples, place, rule, limit)
    }
  }
}

// With any schema that the samples pass, as a learned one is, every rare order is listed.
pub proof fn no_order_is_missed(
  schema: Schema,
  survey: Survey,
  limit: Percent,
  place: Place,
  first: Text,
  second: Text,
) {
  require every element in survey.counts.seen {
    schema.allows(element) and has_attributes_first(element)
  }

  require is_rare_order(survey.samples, place, first, second, limit)
  claim if rarities(schema, survey, limit) returns found {
    lists(found, place, :shows(:precedes(first, second)))
  }

  prove every sample in survey.samples {
    every element in sample.elements { survey.counts.seen.has(element) }
  }

  is_in_a_group(schema, survey.samples, limit, place, first, second)
}
