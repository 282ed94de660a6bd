// Finds the shapes that only a few files have.
//
// It counts files and not elements. A discount on one item in a hundred is no mistake if most files
// have one, and listing those files would help nobody.
import ./check { Problem }
import ./elements { Place, document_place }
import ./facts { Fact }
import ./kinds { accepts }
import ./order { Link, Member, arrange, positions }
import ./schema { Rule, Schema }
import ./sightings { Sightings }

// Half the files or more can't be the exception.
pub type Percent = Int where 0 <= it < 50

pub fn is_rare(count: Int, out_of: Int, limit: Percent) -> Bool {
  claim if result { 0 < count < out_of - count }

  count > 0 and count * 100 <= out_of * limit
}

// `shape` is what `check` would say of these files if the schema hadn't learned from them, and
// `out_of` is how many files could have had it.
pub data Rarity { place: Place, shape: Problem, files: List<Size>, out_of: Int }

// The shapes with the fewest files come first.
pub fn rarities(schema: Schema, by_place: Map<Place, Sightings>, limit: Percent) -> List<Rarity> {
  var found = List<Rarity>()
  for place in schema.rules.keys().sorted() {
    rule = schema.rules[place]
    found.append(rare_fields(place, rule, by_place[place], limit))
    found.append(rare_orders(place, rule, by_place[place], limit))
  }

  found.sorted_by(rarity => rarity.files.size)
}

fn rare_fields(place: Place, rule: Rule, seen: Sightings, limit: Percent) -> List<Rarity> {
  var found = List<Rarity>()
  for name, slot in rule.slots {
    having = seen.showing(:has(name))
    if is_rare(having.size, seen.files.size, limit) {
      found.push(Rarity {
        place,
        shape: :forbidden(:has(name)),
        files: having,
        out_of: seen.files.size,
      })
    }

    // A file that lacks the usual root has another, and is listed for that.
    if place != document_place and is_rare(seen.count_lacking(name), seen.files.size, limit) {
      found.push(Rarity {
        place,
        shape: :missing(name),
        files: seen.lacking(name),
        out_of: seen.files.size,
      })
    }

    usual_kinds = slot.kinds.filter(
      kind => not is_rare(seen.showing(:holds(name, kind)).size, having.size, limit)
    )
    odd_kinds = slot.kinds.filter(kind => not usual_kinds.any(usual => accepts(usual, kind)))
    for fact in [Fact.repeats(name)] + odd_kinds.map(kind => Fact.holds(name, kind)) {
      files = seen.showing(fact)
      if is_rare(files.size, having.size, limit) {
        found.push(Rarity { place, shape: :forbidden(fact), files, out_of: having.size })
      }
    }
  }

  found
}

// A rule only allows "any order" where samples disagreed, so the culprits are inside those groups.
fn rare_orders(place: Place, rule: Rule, seen: Sightings, limit: Percent) -> List<Rarity> {
  var by_step = Map<Int, List<Link>>()
  for fact, files in seen.by_fact {
    if fact is :precedes(first, second) and rule.slots[first].step == rule.slots[second].step {
      by_step.get_or_insert(rule.slots[first].step, [])
        .push(Link { first, second, count: files.size })
    }
  }

  var found = List<Rarity>()
  for step in by_step.keys().sorted() {
    links = by_step[step].sorted_by(link => (link.first[..], link.second[..]))
    for link in odd_links(links, seen, limit) {
      fact = Fact.precedes(link.first, link.second)
      out_of = seen.count_having_both(link.first, link.second)
      found.push(Rarity { place, shape: :forbidden(fact), files: seen.showing(fact), out_of })
    }
  }

  found
}

// Returns the rare links that go against a group's usual order, and that its common links don't
// excuse. That order is worked out again by files, so that one huge file can't set it.
fn odd_links(links: [Link], seen: Sightings, limit: Percent) -> List<Link> {
  // A group is a cycle, so each of its members begins some link.
  names = Set.of(links.map(link => link.first)).keys()
  in_group = count_files(links, seen)

  // A rare child's links may be in every file that has it, so they're weighed against all of the
  // group's files. Otherwise one b x a would outvote any number of a b.
  members = names.map(name => {
    having = seen.showing(:has(name)).size
    Member { name, count: if is_rare(having, in_group, limit) { in_group } else { having } }
  })

  common = links.filter(
    link => not is_rare(link.count, seen.count_having_both(link.first, link.second), limit)
  )
  usual = positions(arrange(members, links).keys())
  steps = arrange(members, without_strays(common, in_group, seen, limit))
  common_set = Set.of(common)
  odd = links.filter(
    link => not common_set.has(link)
      and usual[link.first] > usual[link.second]
      and steps[link.first] != steps[link.second]
  )

  // If many children come in no order at all, every link is rare, and no file is to blame.
  if count_files(odd, seen) * 2 >= in_group { [] } else { odd }
}

// A link counts as common if too few files have both of its children for it to be rare. While such
// links come from only a rare few files in all, they don't excuse other files' mistakes.
fn without_strays(common: [Link], in_group: Int, seen: Sightings, limit: Percent) -> List<Link> {
  strays = common.filter(link => is_rare(link.count, in_group, limit))
  if not is_rare(count_files(strays, seen), in_group, limit) { return common }
  common.filter(link => not is_rare(link.count, in_group, limit))
}

fn count_files(links: [Link], seen: Sightings) -> Int {
  var files = Set<Size>()
  for link in links {
    files.extend(seen.showing(:precedes(link.first, link.second)))
  }

  files.size
}
