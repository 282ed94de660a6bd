// Turns counts into a schema.
import ./counts { Counts, Tally, equal_tallies_sort_alike, order_leaves_no_trace, tally_means }
import ./elements { Element, Field, Place }
import ./facts { Fact, ever, invariably, shows }
import ./kinds { Kind }
import ./order { Link, Member }
import ./schema { Rule, Schema, Slot }

pub fn infer(counts: Counts) -> Schema {
  // Every sample passes.
  claim every element in counts.seen { result.allows(element) }

  // A field is required exactly if every parent had it.
  claim every place, rule in result.rules {
    every name, slot in rule.slots {
      slot.is_required == invariably(counts.seen, place, :has(name))
    }
  }

  // The fields, repeats and kinds that are listed are exactly those that some sample had.
  claim every place, rule in result.rules {
    every name, slot in rule.slots {
      ever(counts.seen, place, :has(name))
        and slot.may_repeat == ever(counts.seen, place, :repeats(name))
        and every kind: Kind {
          slot.kinds.has(kind) == ever(counts.seen, place, :holds(name, kind))
        }
    }
  }

  claim result.has_no_codes()

  // `rules_ignore_order` builds on this.
  claim is_made_from(result.rules, counts.tallies)

  rules = rules_for(counts.tallies)
  prove every place, tally in counts.tallies {
    every fact: Fact {
      tally.by_fact.has(fact) == ever(counts.seen, place, fact)
        and (tally.count(fact) == tally.total) == invariably(counts.seen, place, fact)
    }
  } by {
    tally_means(counts, place)
  }

  schema = Schema { rules }
  prove every element in counts.seen { schema.allows(element) } by {
    sample_passes(counts, schema, element)
  }

  schema
}

// However the same elements were ordered, each place gets the same rule, with its slots in the same
// order.
pub proof fn rules_ignore_order(a: Counts, b: Counts, place: Place) {
  require is_permutation(a.seen, b.seen)
  claim if infer(a) returns first {
    if infer(b) returns second { identical(first.rules.get(place), second.rules.get(place)) }
  }

  order_leaves_no_trace(a, b, place)
  if a.tallies.get(place) is some(left) and b.tallies.get(place) is some(right) {
    equal_tallies_sort_alike(left, right)
  }
}

// A place has a rule if it had any fields, and that rule depends only on its own sorted counts.
spec fn is_made_from(rules: Map<Place, Rule>, tallies: Map<Place, Tally>) -> Bool {
  (every place, tally in tallies { rules.has(place) == not tally.by_fact.is_empty() })
    and every place, rule in rules {
      tallies.get(place) is some(tally) and is_rule_for(rule, tally)
    }
}

spec fn is_rule_for(rule: Rule, tally: Tally) -> Bool {
  tally.sorted() returns _
    and rule_for(tally.sorted()) returns _
    and identical(rule, rule_for(tally.sorted()))
}

fn rules_for(tallies: Map<Place, Tally>) -> Map<Place, Rule> {
  claim is_made_from(result, tallies)
  claim every place, rule in result { fits(rule, tallies[place]) }

  var rules = Map<Place, Rule>()
  for next, tally in tallies {
    invariant every place, its in tallies {
      rules.has(place) == not (_rest.has(place) or its.by_fact.is_empty())
    }

    invariant every place, made in rules {
      tallies.get(place) is some(its) and is_rule_for(made, its)
    }

    if tally.by_fact.is_empty() { continue }
    sorted = tally.sorted()
    rule = rule_for(sorted)
    proof fits_equal_tally(rule, sorted, tally)
    rules[next] = rule
  }

  rules
}

fn rule_for(tally: Tally) -> Rule {
  claim fits(result, tally)

  members = tally.by_fact.keys().filter_map(fact => if fact is :has(name) {
    Member { name, count: tally.count(fact) }
  } else {
    none
  })

  links = tally.by_fact.keys().filter_map(fact => if fact is :precedes(first, second) {
    Link { first, second, count: tally.count(fact) }
  } else {
    none
  })

  steps = order.arrange(members, links)

  var slots = Map<Text, Slot>()
  for next, step in steps {
    invariant every name: Text { slots.has(name) == (steps.has(name) and not _rest.has(name)) }
    invariant every name, slot in slots {
      slot.step == steps[name] and slot_fits(slot, name, tally)
    }

    slots[next] = slot_for(tally, next, step)
  }

  prove every name: Text {
    if tally.by_fact.has(:has(name)) {
      members.has(Member { name, count: tally.count(:has(name)) })
    }
  }

  prove every first: Text, second: Text {
    if tally.by_fact.has(:precedes(first, second)) {
      links.has(Link { first, second, count: tally.count(:precedes(first, second)) })
    }
  }

  Rule { slots }
}

fn slot_for(tally: Tally, name: Text, step: Int) -> Slot {
  claim result.step == step and slot_fits(result, name, tally)

  Slot {
    is_required: tally.count(:has(name)) == tally.total,
    may_repeat: tally.by_fact.has(:repeats(name)),
    kinds: Kind.all.filter(kind => tally.by_fact.has(:holds(name, kind))),
    step,
  }
}

spec fn slot_fits(slot: Slot, name: Text, tally: Tally) -> Bool {
  slot.is_required == (tally.count(:has(name)) == tally.total)
    and slot.may_repeat == tally.by_fact.has(:repeats(name))
    and slot.codes.is_empty()
    and every kind: Kind {
      slot.kinds.has(kind) == tally.by_fact.has(:holds(name, kind))
    }
}

// The rule says just what the tally does, and its steps respect every order that was seen.
spec fn fits(rule: Rule, tally: Tally) -> Bool {
  has_names = every name: Text { rule.slots.has(name) == tally.by_fact.has(:has(name)) }
  has_slots = every name, slot in rule.slots { slot_fits(slot, name, tally) }
  has_order = every first, earlier in rule.slots {
    every second, later in rule.slots {
      earlier.step <= later.step or not tally.by_fact.has(:precedes(first, second))
    }
  }

  has_names and has_slots and has_order
}

proof fn sample_passes(counts: Counts, schema: Schema, element: Element) {
  require counts.seen.has(element)
  require every place, rule in schema.rules {
    counts.tallies.get(place) is some(tally) and fits(rule, tally)
  }

  require every place, tally in counts.tallies {
    tally.by_fact.is_empty() or schema.rules.has(place)
  }

  claim schema.allows(element)

  spec tally = counts.tallies[element.place]
  spec fields = element.fields

  prove every field in fields {
    tally.by_fact.has(:has(field.name)) and tally.by_fact.has(:holds(field.name, field.kind))
  }

  if schema.rules.get(element.place) is some(rule) { fitting_rule_allows(rule, tally, fields) }
}

proof fn fitting_rule_allows(rule: Rule, tally: Tally, fields: [Field]) {
  require fits(rule, tally)
  require every fact: Fact {
    if shows(fields, fact) { tally.by_fact.has(fact) }
  }

  require every fact: Fact {
    if tally.count(fact) == tally.total { shows(fields, fact) }
  }

  claim rule.allows(fields)
}

proof fn fits_equal_tally(rule: Rule, a: Tally, b: Tally) {
  require a == b, fits(rule, a)
  claim fits(rule, b)

  prove every fact: Fact { a.by_fact.get(fact) == b.by_fact.get(fact) }
}
