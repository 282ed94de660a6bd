// Finds the children that are out of their usual order.
//
// A rare link is listed if either of two tests blames it, since each finds some that the other
// misses.
// - `goes_against_most` is README.md's rule, and what the proofs are about. It looks at just the
//   two children, so nothing else in the pile can hide them. But it counts them at any distance, so
//   among 37 files of a b, two of b x a keep it from blaming one of b a.
// - `odd_links` finds that one, by working out the usual order of the whole group. But one mistake
//   can hide another from it. If a b c is usual, a c a that's in too few files with both children
//   to be rare closes a cycle, and b a then goes against no order.
import ./elements { Document, Element, Place, is_attribute }
import ./facts { Fact }
import ./lineup_index { LineupIndex }
import ./lineups { count_with_order }
import ./odd_links { odd_links }
import ./order { Link }
import ./rarity { Percent, Rarity, chances, is_rare, lists }
import ./schema { Rule, Schema }
import ./sightings { Sightings, files_showing }
import ./survey { Survey }

// Some file has `first` directly before `second`. Of the files with both, most have them the other
// way around, and only a rare few this way, at any distance.
pub spec fn is_rare_order(
  samples: [Document],
  place: Place,
  first: Text,
  second: Text,
  limit: Int,
) -> Bool {
  opaque
  both = chances(samples, place, :shows(:precedes(first, second)))
  not files_showing(samples, place, :precedes(first, second)).is_empty()
    and count_with_order(samples, place, second, first) * 2 > both
    and count_with_order(samples, place, first, second) * 100 <= both * limit
}

// Each rare order in the rule's groups is listed. `is_in_a_group` shows that there are no
// others.
pub spec fn covers_orders(
  found: [Rarity],
  samples: [Document],
  place: Place,
  rule: Rule,
  limit: Int,
) -> Bool {
  opaque
  every first: Text, second: Text {
    if share_a_step(rule, first, second) and is_rare_order(samples, place, first, second, limit) {
      lists(found, place, :shows(:precedes(first, second)))
    }
  }
}

pub spec fn share_a_step(rule: Rule, first: Text, second: Text) -> Bool {
  rule.slots.get(first) is some(one)
    and rule.slots.get(second) is some(other)
    and one.step == other.step
}

// A rule only allows "any order" where samples disagreed, so the culprits are inside those groups.
pub fn rare_orders(place: Place, rule: Rule, survey: Survey, limit: Percent) -> List<Rarity> {
  claim every rarity in result { rarity.is_true_of(survey.samples, limit) }
  claim covers_orders(result, survey.samples, place, rule, limit)

  seen = survey.sightings[place]
  prove seen.describes(survey.samples, place)
  by_step = links_by_step(rule, seen)
  if by_step.is_empty() { return [] }

  index = LineupIndex.of(survey.lineups, place)
  var found = List<Rarity>()
  steps = by_step.keys().sorted()
  for at, step in steps {
    invariant every rarity in found { rarity.is_true_of(survey.samples, limit) }
    invariant every done in steps[..at] {
      covers_links(found, survey.samples, place, by_step[done], limit)
    }

    links = by_step[step].sorted_by(link => (link.first[..], link.second[..]))
    found.append(rare_links(place, links, seen, index, limit))
  }

  prove every _, group in by_step { covers_links(found, survey.samples, place, group, limit) }
  found
}

// The links inside each "any order" group, counted in files.
fn links_by_step(rule: Rule, seen: Sightings) -> Map<Int, List<Link>> {
  claim every _, group in result {
    every link in group { is_seen(link, seen) }
  }

  claim every first: Text, second: Text {
    if share_a_step(rule, first, second) and seen.by_fact.has(:precedes(first, second)) {
      has_link(result, rule.slots[first].step, first, second)
    }
  }

  var by_step = Map<Int, List<Link>>()
  for fact, files in seen.by_fact {
    invariant every _, group in by_step {
      every link in group { is_seen(link, seen) }
    }

    invariant every first: Text, second: Text {
      if share_a_step(rule, first, second) and seen.by_fact.has(:precedes(first, second)) {
        _rest.has(:precedes(first, second))
          or has_link(by_step, rule.slots[first].step, first, second)
      }
    }

    if fact is :precedes(first, second) and rule.slots[first].step == rule.slots[second].step {
      by_step.get_or_insert(rule.slots[first].step, [])
        .push(Link { first, second, count: files.size })
    }
  }

  by_step
}

spec fn is_seen(link: Link, seen: Sightings) -> Bool {
  link.count == seen.showing(:precedes(link.first, link.second)).size
}

spec fn has_link(by_step: Map<Int, List<Link>>, step: Int, first: Text, second: Text) -> Bool {
  by_step.get(step) is some(group)
    and any link in group { link.first == first and link.second == second }
}

// `links` are those of one group, counted in files.
fn rare_links(
  place: Place,
  links: [Link],
  seen: Sightings,
  index: LineupIndex,
  limit: Percent,
) -> List<Rarity> {
  proved require index.place == place and seen.describes(index.samples, place)
  proved require every link in links { is_seen(link, seen) }
  claim every rarity in result { rarity.is_true_of(index.samples, limit) }
  claim covers_links(result, index.samples, place, links, limit)

  having_both = links.map(link => seen.count_having_both(link.first, link.second))
  odd = Set.of(odd_links(links, having_both, seen, limit))
  var found = List<Rarity>()
  for at, link in links {
    invariant every rarity in found { rarity.is_true_of(index.samples, limit) }
    invariant covers_links(found, index.samples, place, links[..at], limit)

    proof sightings.having_both_means(seen, index.samples, place, link.first, link.second)
    proof lineups.direct_orders_count(index.samples, place, link.first, link.second)
    prove link.count == seen.showing(:precedes(link.first, link.second)).size
    out_of = having_both[at]
    if is_rare(link.count, out_of, limit)
        and (odd.has(link) or goes_against_most(link, out_of, index, limit)) {
      fact = Fact.precedes(link.first, link.second)
      found.push(Rarity { place, shape: :shows(fact), files: seen.showing(fact), out_of })
    }
  }

  found
}

spec fn covers_links(
  found: [Rarity],
  samples: [Document],
  place: Place,
  links: [Link],
  limit: Int,
) -> Bool {
  every link in links {
    if is_rare_order(samples, place, link.first, link.second, limit) {
      lists(found, place, :shows(:precedes(link.first, link.second)))
    }
  }
}

// Whether few of the files with both children have them in the link's order, at any distance, and
// most have them the other way around. No other child has a say in this.
fn goes_against_most(link: Link, having_both: Size, index: LineupIndex, limit: Percent) -> Bool {
  not index.is_in_more_than(link.first, link.second, having_both * limit / 100)
    and index.is_in_more_than(link.second, link.first, having_both / 2)
}

// Samples have a rare order both ways around, so a schema that they pass has to allow either.
pub proof fn is_in_a_group(
  schema: Schema,
  samples: [Document],
  limit: Percent,
  place: Place,
  first: Text,
  second: Text,
) {
  require every sample in samples {
    every element in sample.elements { schema.allows(element) and has_attributes_first(element) }
  }

  require is_rare_order(samples, place, first, second, limit)
  claim schema.rules.get(place) is some(rule) and share_a_step(rule, first, second)

  lineups.direct_orders_count(samples, place, first, second)
  keeps_order(schema, samples, place, first, second)
  keeps_order(schema, samples, place, second, first)
}

pub spec fn has_attributes_first(element: Element) -> Bool {
  every i, earlier in element.fields {
    is_attribute(earlier.name)
      or every j in i..element.fields.size { not is_attribute(element.fields[j].name) }
  }
}

proof fn keeps_order(schema: Schema, samples: [Document], place: Place, first: Text, second: Text) {
  require every sample in samples {
    every element in sample.elements { schema.allows(element) and has_attributes_first(element) }
  }

  require count_with_order(samples, place, first, second) > 0
  claim schema.rules.get(place) is some(rule) and is_in_order(rule, first, second)
}

spec fn is_in_order(rule: Rule, first: Text, second: Text) -> Bool {
  rule.slots.get(first) is some(one)
    and rule.slots.get(second) is some(other)
    and one.step <= other.step
}
