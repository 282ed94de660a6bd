// Finds the shapes that only a few files have.
//
// It counts files and not elements. A discount on one item in a hundred is no mistake if most files
// have one, and listing those files would help nobody.
import ./codes { FilesByCode, count_with_any, is_code, is_complete }
import ./elements { Document, Element, Place, document_place, is_attribute }
import ./facts { Fact, Shape }
import ./kinds { Kind, accepts, kind_of }
import ./lineups { Orders, count_with_order }
import ./order { Link, Member, arrange, cycles_in_order }
import ./schema { Rule, Schema, Slot }
import ./sightings { Sightings, files_at, files_lacking, files_showing, files_with_code, has_code }
import ./survey { Survey }

// Half the files or more can't be the exception.
pub type Percent = Int where 0 <= it < 50

pub fn is_rare(count: Int, out_of: Int, limit: Percent) -> Bool {
  claim if result { 0 < count < out_of - count }

  count > 0 and count * 100 <= out_of * limit
}

// `out_of` is how many files could have had it.
pub data Rarity { place: Place, shape: Shape, files: List<Size>, out_of: Int }

spec fn files_having(samples: [Document], place: Place, shape: Shape) -> [Int] {
  match shape {
    :missing(name) => files_lacking(samples, place, name)
    :shows(fact) => files_showing(samples, place, fact)
    :has_value(name, code) => files_with_code(samples, place, name, code)
  }
}

// How many files could have had a shape.
spec fn chances(samples: [Document], place: Place, shape: Shape) -> Int {
  match shape {
    :missing(_) | :shows(:has(_)) => files_at(samples, place).size
    :shows(:repeats(name)) | :shows(:holds(name, _)) | :has_value(name, _) =>
      files_showing(samples, place, :has(name)).size
    :shows(:precedes(first, second)) => files_showing(samples, place, :has(first))
      .count(file => files_showing(samples, place, :has(second)).has(file))
  }
}

spec fn is_rare_in(samples: [Document], place: Place, shape: Shape, limit: Int) -> Bool {
  0 < files_having(samples, place, shape).size * 100 <= chances(samples, place, shape) * limit
}

// How many files have one of the field's codes that's in at most `most` files.
spec fn tail_size(samples: [Document], place: Place, name: Text, most: Int) -> Int {
  opaque
  samples.count(sample => any code: Text {
    has_code(sample.elements, place, name, code)
      and files_with_code(samples, place, name, code).size <= most
  })
}

spec fn is_rare_code(
  samples: [Document],
  place: Place,
  name: Text,
  code: Text,
  limit: Int,
) -> Bool {
  tail = tail_size(samples, place, name, files_with_code(samples, place, name, code).size)
  not files_with_code(samples, place, name, code).is_empty()
    and tail * 100 <= files_showing(samples, place, :has(name)).size * limit
}

spec fn Rarity.is_true_of(self, samples: [Document], limit: Int) -> Bool {
  @files == files_having(samples, @place, @shape)
    and @out_of == chances(samples, @place, @shape)
    and is_rare_in(samples, @place, @shape, limit)
    and if @shape is :has_value(name, code) { is_rare_code(samples, @place, name, code, limit) }
}

spec fn lists(found: [Rarity], place: Place, shape: Shape) -> Bool {
  any rarity in found { rarity.place == place and rarity.shape == shape }
}

// Each rare shape of this field is listed, apart from a missing root, and a kind that would pass as
// a usual one.
spec fn covers(found: [Rarity], samples: [Document], place: Place, name: Text, limit: Int) -> Bool {
  has_kinds = every kind: Kind {
    not occurs(samples, place, name, kind)
      or lists(found, place, :shows(:holds(name, kind)))
      or any usual: Kind {
        occurs(samples, place, name, usual)
          and accepts(usual, kind)
          and not is_rare_in(samples, place, :shows(:holds(name, usual)), limit)
      }
  }

  has_kinds
    and lists_if_rare(found, samples, place, :shows(:has(name)), limit)
    and lists_if_rare(found, samples, place, :shows(:repeats(name)), limit)
    and (place == document_place or lists_if_rare(found, samples, place, :missing(name), limit))
}

spec fn occurs(samples: [Document], place: Place, name: Text, kind: Kind) -> Bool {
  not files_showing(samples, place, :holds(name, kind)).is_empty()
}

// Each rare code of this field is listed, or else its kind is.
spec fn covers_codes(
  found: [Rarity],
  samples: [Document],
  place: Place,
  name: Text,
  limit: Int,
) -> Bool {
  every code: Text {
    if is_rare_code(samples, place, name, code, limit) {
      lists(found, place, :has_value(name, code)) or lists_kind_of(found, place, name, code)
    }
  }
}

spec fn lists_kind_of(found: [Rarity], place: Place, name: Text, code: Text) -> Bool {
  any kind: Kind {
    is_kind_of(code, kind) and lists(found, place, :shows(:holds(name, kind)))
  }
}

spec fn is_kind_of(code: Text, kind: Kind) -> Bool {
  opaque
  kind_of(code) returns _ and kind_of(code) == kind
}

spec fn covers_slot(
  found: [Rarity],
  samples: [Document],
  place: Place,
  name: Text,
  slot: Slot,
  limit: Int,
) -> Bool {
  opaque
  covers(found, samples, place, name, limit)
    and (slot.codes.is_empty() or covers_codes(found, samples, place, name, limit))
}

// Some file has `first` directly before `second`. Of the files with both, most have them the other
// way around, and only a rare few this way, at any distance.
spec fn is_rare_order(
  samples: [Document],
  place: Place,
  first: Text,
  second: Text,
  limit: Int,
) -> Bool {
  opaque
  both = chances(samples, place, :shows(:precedes(first, second)))
  not files_showing(samples, place, :precedes(first, second)).is_empty()
    and count_with_order(samples, place, second, first) * 2 > both
    and count_with_order(samples, place, first, second) * 100 <= both * limit
}

spec fn share_a_step(rule: Rule, first: Text, second: Text) -> Bool {
  rule.slots.get(first) is some(one)
    and rule.slots.get(second) is some(other)
    and one.step == other.step
}

// Each rare order in the rule's groups is listed. `no_order_is_missed` shows that there are no
// others.
spec fn covers_orders(
  found: [Rarity],
  samples: [Document],
  place: Place,
  rule: Rule,
  limit: Int,
) -> Bool {
  opaque
  every first: Text, second: Text {
    if share_a_step(rule, first, second) and is_rare_order(samples, place, first, second, limit) {
      lists(found, place, :shows(:precedes(first, second)))
    }
  }
}

// What's covered stays so, as the list grows or is sorted.
proof fn stays_covered(was: [Rarity], now: [Rarity], samples: [Document], limit: Int) {
  require every place: Place, shape: Shape {
    if lists(was, place, shape) { lists(now, place, shape) }
  }

  claim every place: Place, name: Text, slot: Slot {
    if covers_slot(was, samples, place, name, slot, limit) {
      covers_slot(now, samples, place, name, slot, limit)
    }
  }

  claim every place: Place, rule: Rule {
    if covers_orders(was, samples, place, rule, limit) {
      covers_orders(now, samples, place, rule, limit)
    }
  }
}

spec fn lists_if_rare(
  found: [Rarity],
  samples: [Document],
  place: Place,
  shape: Shape,
  limit: Int,
) -> Bool {
  lists(found, place, shape) or not is_rare_in(samples, place, shape, limit)
}

// The shapes with the fewest files come first.
pub fn rarities(schema: Schema, survey: Survey, limit: Percent) -> List<Rarity> {
  // Each shape that's listed is rare, and comes with exactly the files that have it.
  claim every rarity in result { rarity.is_true_of(survey.samples, limit) }
  claim every place, rule in schema.rules {
    every name, slot in rule.slots {
      covers_slot(result, survey.samples, place, name, slot, limit)
    }
  }

  claim every place, rule in schema.rules {
    covers_orders(result, survey.samples, place, rule, limit)
  }

  var found = List<Rarity>()
  places = schema.rules.keys().sorted()
  for at, place in places {
    invariant every rarity in found { rarity.is_true_of(survey.samples, limit) }
    invariant every done in places[..at] {
      every name, slot in schema.rules[done].slots {
        covers_slot(found, survey.samples, done, name, slot, limit)
      }
    }

    invariant every done in places[..at] {
      covers_orders(found, survey.samples, done, schema.rules[done], limit)
    }

    rule = schema.rules[place]
    spec earlier = found
    fields = rare_fields(place, rule, survey, limit)
    found.extend(fields)
    orders = rare_orders(place, rule, survey, limit)
    found.extend(orders)
    proof stays_covered(earlier, found, survey.samples, limit)
    proof stays_covered(fields, found, survey.samples, limit)
    proof stays_covered(orders, found, survey.samples, limit)
  }

  prove every place, rule in schema.rules {
    every name, slot in rule.slots { covers_slot(found, survey.samples, place, name, slot, limit) }
  }

  prove every place, rule in schema.rules {
    covers_orders(found, survey.samples, place, rule, limit)
  }

  spec unsorted = found
  found.sort_by(rarity => rarity.files.size)
  proof stays_covered(unsorted, found, survey.samples, limit)
  found
}

spec fn has_attributes_first(element: Element) -> Bool {
  every i, earlier in element.fields {
    is_attribute(earlier.name)
      or every j in i..element.fields.size { not is_attribute(element.fields[j].name) }
  }
}

// With any schema that the samples pass, as a learned one is, every rare order is listed.
pub proof fn no_order_is_missed(
  schema: Schema,
  survey: Survey,
  limit: Percent,
  place: Place,
  first: Text,
  second: Text,
) {
  require every element in survey.counts.seen {
    schema.allows(element) and has_attributes_first(element)
  }

  require is_rare_order(survey.samples, place, first, second, limit)
  claim if rarities(schema, survey, limit) returns found {
    lists(found, place, :shows(:precedes(first, second)))
  }

  prove every sample in survey.samples {
    every element in sample.elements { survey.counts.seen.has(element) }
  }

  is_in_a_group(schema, survey.samples, limit, place, first, second)
}

proof fn is_in_a_group(
  schema: Schema,
  samples: [Document],
  limit: Percent,
  place: Place,
  first: Text,
  second: Text,
) {
  require every sample in samples {
    every element in sample.elements { schema.allows(element) and has_attributes_first(element) }
  }

  require is_rare_order(samples, place, first, second, limit)
  claim schema.rules.get(place) is some(rule) and share_a_step(rule, first, second)

  lineups.direct_orders_count(samples, place, first, second)
  keeps_order(schema, samples, place, first, second)
  keeps_order(schema, samples, place, second, first)
}

proof fn keeps_order(schema: Schema, samples: [Document], place: Place, first: Text, second: Text) {
  require every sample in samples {
    every element in sample.elements { schema.allows(element) and has_attributes_first(element) }
  }

  require count_with_order(samples, place, first, second) > 0
  claim schema.rules.get(place) is some(rule) and is_in_order(rule, first, second)
}

spec fn is_in_order(rule: Rule, first: Text, second: Text) -> Bool {
  rule.slots.get(first) is some(one)
    and rule.slots.get(second) is some(other)
    and one.step <= other.step
}

fn rare_fields(place: Place, rule: Rule, survey: Survey, limit: Percent) -> List<Rarity> {
  claim every rarity in result { rarity.is_true_of(survey.samples, limit) }
  claim every name, slot in rule.slots {
    covers_slot(result, survey.samples, place, name, slot, limit)
  }

  var found = List<Rarity>()
  for name, slot in rule.slots {
    // The fields that are done stay covered as the list grows.
    invariant every done, its in rule.slots {
      _rest.has(done) or covers_slot(found, survey.samples, place, done, its, limit)
    }

    more = rare_in_slot(place, name, slot, survey, limit)
    found.extend(more)
    proof stays_covered(more, found, survey.samples, limit)
  }

  found
}

fn rare_in_slot(
  place: Place,
  name: Text,
  slot: Slot,
  survey: Survey,
  limit: Percent,
) -> List<Rarity> {
  claim every rarity in result { rarity.is_true_of(survey.samples, limit) }
  claim covers_slot(result, survey.samples, place, name, slot, limit)

  others = rare_shapes_of(place, name, survey.sightings[place], limit, survey.samples)
  if slot.codes.is_empty() { return others }
  others + rare_codes(place, name, others, survey, limit)
}

fn rare_shapes_of(
  place: Place,
  name: Text,
  seen: Sightings,
  limit: Percent,
  samples: ProofOnly<List<Document>>,
) -> List<Rarity> {
  proved require seen.describes(samples, place)
  claim every rarity in result { rarity.is_true_of(samples, limit) }
  claim covers(result, samples, place, name, limit)

  var found = List<Rarity>()
  having = seen.showing(:has(name))
  out_of = seen.files.size
  if is_rare(having.size, out_of, limit) {
    found.push(Rarity { place, shape: :shows(:has(name)), files: having, out_of })
  }

  proof sightings.lacking_means(seen, samples, place, name)

  // A file that lacks the usual root has another, and is listed for that.
  if place != document_place and is_rare(seen.count_lacking(name), out_of, limit) {
    found.push(Rarity { place, shape: :missing(name), files: seen.lacking(name), out_of })
  }

  kinds = seen.kinds_of(name)
  prove every kind: Kind { kinds.has(kind) == occurs(samples, place, name, kind) }
  usual_kinds =
    kinds.filter(kind => not is_rare(seen.showing(:holds(name, kind)).size, having.size, limit))
  odd_kinds = kinds.filter(kind => not usual_kinds.any(usual => accepts(usual, kind)))
  candidates = [Fact.repeats(name)] + odd_kinds.map(kind => Fact.holds(name, kind))
  for at, fact in candidates {
    invariant lists_if_rare(found, samples, place, :shows(:has(name)), limit)
    invariant place == document_place or lists_if_rare(found, samples, place, :missing(name), limit)
    invariant every done in candidates[..at] {
      lists_if_rare(found, samples, place, :shows(done), limit)
    }

    files = seen.showing(fact)
    if is_rare(files.size, having.size, limit) {
      found.push(Rarity { place, shape: :shows(fact), files, out_of: having.size })
    }
  }

  prove candidates[0] == :repeats(name)
  prove every kind in kinds {
    usual_kinds.has(kind) == not is_rare_in(samples, place, :shows(:holds(name, kind)), limit)
  }

  prove every kind in odd_kinds { lists(found, place, :shows(:holds(name, kind))) }
  found
}

// `others` are the field's other rare shapes. A code is left out if its kind is among them.
fn rare_codes(
  place: Place,
  name: Text,
  others: [Rarity],
  survey: Survey,
  limit: Percent,
) -> List<Rarity> {
  claim every rarity in result { rarity.is_true_of(survey.samples, limit) }
  claim every code: Text {
    if is_rare_code(survey.samples, place, name, code, limit) {
      lists(result, place, :has_value(name, code)) != lists_kind_of(others, place, name, code)
    }
  }

  by_code = survey.codes.kept(place, name) else panic("a list is made from codes that were kept")
  seen = survey.sightings[place]
  prove seen.describes(survey.samples, place)
  out_of = seen.showing(:has(name)).size
  tail = rare_tail(place, name, by_code, out_of, limit, survey.samples)

  var found = List<Rarity>()
  for at, next in tail {
    invariant every rarity in found { rarity.is_true_of(survey.samples, limit) }
    invariant every code: Text {
      lists(found, place, :has_value(name, code))
        == (tail[..at].has(code) and not lists_kind_of(others, place, name, code))
    }

    if has_kind_of(others, place, name, next) { continue }
    proof in_own_tail(survey.samples, place, name, next)
    found.push(Rarity { place, shape: :has_value(name, next), files: by_code[next], out_of })
  }

  found
}

fn has_kind_of(found: [Rarity], place: Place, name: Text, code: Text) -> Bool {
  claim result == lists_kind_of(found, place, name, code)

  kind = kind_of(code)
  found.any(rarity => rarity.place == place and rarity.shape == :shows(:holds(name, kind)))
}

// The rare codes, in order. A code is judged together with all that are in no more files, so that a
// long tail of proper codes isn't rare.
fn rare_tail(
  place: Place,
  name: Text,
  by_code: FilesByCode,
  out_of: Size,
  limit: Percent,
  samples: ProofOnly<List<Document>>,
) -> List<Text> {
  proved require samples.size <= Size.max_items() and is_complete(by_code, samples, place, name)
  proved require out_of == files_showing(samples, place, :has(name)).size
  claim every code: Text {
    result.has(code) == is_rare_code(samples, place, name, code, limit)
  }

  // Tails only grow, so this bisects for the most files that a rare code can be in.
  var most = 0, too_many = out_of * limit / 100 + 1
  while too_many - most > 1 {
    invariant most == 0 or tail_size(samples, place, name, most) * 100 <= out_of * limit
    invariant max(too_many, tail_size(samples, place, name, too_many)) * 100 > out_of * limit

    middle = (most + too_many) / 2
    tail = codes_up_to(by_code, middle)
    together = codes.files_with_any(by_code, tail)
    proof codes.union_means(together, by_code, tail, samples, place, name)
    proof tail_means(by_code, tail, samples, place, name, middle)
    if together.size * 100 <= out_of * limit { most = middle } else { too_many = middle }
  }

  prove every code: Text {
    is_rare_code(samples, place, name, code, limit)
      == (0 < files_with_code(samples, place, name, code).size <= most)
  } by {
    // A code's tail is no longer than one that's rare, or no shorter than one that isn't.
    in_own_tail(samples, place, name, code)
    tails_grow(samples, place, name, files_with_code(samples, place, name, code).size, most)
    tails_grow(samples, place, name, too_many, files_with_code(samples, place, name, code).size)
  }

  codes_up_to(by_code, most).sorted()
}

fn codes_up_to(by_code: FilesByCode, most: Int) -> List<Text> {
  claim are_up_to(result, by_code, most)

  by_code.keys().filter(code => by_code[code].size <= most)
}

spec fn are_up_to(tail: [Text], by_code: FilesByCode, most: Int) -> Bool {
  every code: Text {
    tail.has(code) == (by_code.get(code) is some(files) and files.size <= most)
  }
}

proof fn tail_means(
  by_code: FilesByCode,
  tail: [Text],
  samples: [Document],
  place: Place,
  name: Text,
  most: Int,
) {
  require is_complete(by_code, samples, place, name), are_up_to(tail, by_code, most)
  claim count_with_any(samples, place, name, tail) == tail_size(samples, place, name, most)

  codes.complete_means(by_code, samples, place, name)
  prove every code: Text {
    tail.has(code)
      == (is_code(samples, place, name, code)
        and files_with_code(samples, place, name, code).size <= most)
  }
}

proof fn tails_grow(samples: [Document], place: Place, name: Text, fewer: Int, more: Int) {
  claim if fewer <= more {
    tail_size(samples, place, name, fewer) <= tail_size(samples, place, name, more)
  }
}

proof fn in_own_tail(samples: [Document], place: Place, name: Text, code: Text) {
  spec own = files_with_code(samples, place, name, code).size
  claim own <= tail_size(samples, place, name, own)
}

// A rule only allows "any order" where samples disagreed, so the culprits are inside those groups.
fn rare_orders(place: Place, rule: Rule, survey: Survey, limit: Percent) -> List<Rarity> {
  claim every rarity in result { rarity.is_true_of(survey.samples, limit) }
  claim covers_orders(result, survey.samples, place, rule, limit)

  seen = survey.sightings[place]
  prove seen.describes(survey.samples, place)
  by_step = links_by_step(rule, seen)
  if by_step.is_empty() { return [] }

  orders = survey.lineups.at(place)
  var found = List<Rarity>()
  steps = by_step.keys().sorted()
  for at, step in steps {
    invariant every rarity in found { rarity.is_true_of(survey.samples, limit) }
    invariant every done in steps[..at] {
      covers_links(found, survey.samples, place, by_step[done], limit)
    }

    links = by_step[step].sorted_by(link => (link.first[..], link.second[..]))
    found.append(rare_links(place, links, seen, orders, limit))
  }

  prove every _, group in by_step { covers_links(found, survey.samples, place, group, limit) }
  found
}

spec fn is_seen(link: Link, seen: Sightings) -> Bool {
  link.count == seen.showing(:precedes(link.first, link.second)).size
}

spec fn covers_links(
  found: [Rarity],
  samples: [Document],
  place: Place,
  links: [Link],
  limit: Int,
) -> Bool {
  every link in links {
    if is_rare_order(samples, place, link.first, link.second, limit) {
      lists(found, place, :shows(:precedes(link.first, link.second)))
    }
  }
}

spec fn has_link(by_step: Map<Int, List<Link>>, step: Int, first: Text, second: Text) -> Bool {
  by_step.get(step) is some(group)
    and any link in group { link.first == first and link.second == second }
}

// The links inside each "any order" group, counted by files.
fn links_by_step(rule: Rule, seen: Sightings) -> Map<Int, List<Link>> {
  claim every _, group in result {
    every link in group { is_seen(link, seen) }
  }

  claim every first: Text, second: Text {
    if share_a_step(rule, first, second) and seen.by_fact.has(:precedes(first, second)) {
      has_link(result, rule.slots[first].step, first, second)
    }
  }

  var by_step = Map<Int, List<Link>>()
  for fact, files in seen.by_fact {
    invariant every _, group in by_step {
      every link in group { is_seen(link, seen) }
    }

    invariant every first: Text, second: Text {
      if share_a_step(rule, first, second) and seen.by_fact.has(:precedes(first, second)) {
        _rest.has(:precedes(first, second))
          or has_link(by_step, rule.slots[first].step, first, second)
      }
    }

    if fact is :precedes(first, second) and rule.slots[first].step == rule.slots[second].step {
      by_step.get_or_insert(rule.slots[first].step, [])
        .push(Link { first, second, count: files.size })
    }
  }

  by_step
}

// `links` are those of one group.
fn rare_links(
  place: Place,
  links: [Link],
  seen: Sightings,
  orders: Orders,
  limit: Percent,
) -> List<Rarity> {
  proved require orders.place == place and seen.describes(orders.samples, place)
  proved require every link in links { is_seen(link, seen) }
  claim every rarity in result { rarity.is_true_of(orders.samples, limit) }
  claim covers_links(result, orders.samples, place, links, limit)

  having_both = links.map(link => seen.count_having_both(link.first, link.second))
  odd = Set.of(odd_links(links, having_both, seen, limit))
  var found = List<Rarity>()
  for at, link in links {
    invariant every rarity in found { rarity.is_true_of(orders.samples, limit) }
    invariant covers_links(found, orders.samples, place, links[..at], limit)

    proof sightings.having_both_means(seen, orders.samples, place, link.first, link.second)
    proof lineups.direct_orders_count(orders.samples, place, link.first, link.second)
    prove link.count == seen.showing(:precedes(link.first, link.second)).size
    out_of = having_both[at]
    if is_rare(link.count, out_of, limit)
        and (odd.has(link) or goes_against_most(link, out_of, orders, limit)) {
      fact = Fact.precedes(link.first, link.second)
      found.push(Rarity { place, shape: :shows(fact), files: seen.showing(fact), out_of })
    }
  }

  found
}

// Whether few of the files with both children have them in the link's order, at any distance, and
// most have them the other way around. No other child has a say in this.
fn goes_against_most(link: Link, having_both: Size, orders: Orders, limit: Percent) -> Bool {
  not orders.is_in_more_than(link.first, link.second, having_both * limit / 100)
    and orders.is_in_more_than(link.second, link.first, having_both / 2)
}

// Returns the rare links that go against a group's usual order, and that its common links don't
// excuse. That order is worked out again by files, so that one huge file can't set it.
// `having_both` has, for each link, how many files have both of its children.
fn odd_links(links: [Link], having_both: [Int], seen: Sightings, limit: Percent) -> List<Link> {
  // A group is a cycle, so each of its members begins some link.
  names = Set.of(links.map(link => link.first)).keys()
  in_group = count_files(links, seen)

  // A rare child's links may be in every file that has it, so they're weighed against all of the
  // group's files. Otherwise one b x a would outvote any number of a b.
  members = names.map(name => {
    having = seen.showing(:has(name)).size
    Member { name, count: if is_rare(having, in_group, limit) { in_group } else { having } }
  })

  var common = List<Link>()
  for at, link in links {
    if not is_rare(link.count, having_both[at], limit) { common.push(link) }
  }

  // The common links settle the usual order, and all the links only vote on what they leave open.
  voted = arrange(members, links).keys()
  var steps = Map<Text, Size>()
  for step, cycle in cycles_in_order(voted, without_strays(common, in_group, seen, limit)) {
    for name in cycle { steps[name] = step }
  }

  common_set = Set.of(common)
  odd = links.filter(link => not common_set.has(link) and steps[link.first] > steps[link.second])

  // If many children come in no order at all, every link is rare, and no file is to blame.
  if count_files(odd, seen) * 2 >= in_group { [] } else { odd }
}

// A link counts as common if too few files have both of its children for it to be rare. While such
// links come from only a rare few files in all, they don't excuse other files' mistakes.
fn without_strays(common: [Link], in_group: Int, seen: Sightings, limit: Percent) -> List<Link> {
  strays = common.filter(link => is_rare(link.count, in_group, limit))
  if not is_rare(count_files(strays, seen), in_group, limit) { return common }
  common.filter(link => not is_rare(link.count, in_group, limit))
}

fn count_files(links: [Link], seen: Sightings) -> Int {
  var files = Set<Size>()
  for link in links {
    files.extend(seen.showing(:precedes(link.first, link.second)))
  }

  files.size
}
