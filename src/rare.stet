// Finds the shapes that only a few files have.
//
// It counts files and not elements. A discount on one item in a hundred is no mistake if most files
// have one, and listing those files would help nobody.
import ./check { Problem }
import ./elements { Place, document_place }
import ./facts { Fact }
import ./kinds { accepts }
import ./schema { Rule, Schema }
import ./sightings { Sightings }

// Half the files or more can't be the exception.
pub type Percent = Int where 0 <= it < 50

pub fn is_rare(count: Int, out_of: Int, limit: Percent) -> Bool {
  claim if result { 0 < count < out_of - count }

  count > 0 and count * 100 <= out_of * limit
}

// `shape` is what `check` would say of these files if the schema hadn't learned from them, and
// `out_of` is how many files could have had it.
pub data Rarity { place: Place, shape: Problem, files: List<Size>, out_of: Int }

// The shapes with the fewest files come first.
pub fn rarities(schema: Schema, by_place: Map<Place, Sightings>, limit: Percent) -> List<Rarity> {
  var found = List<Rarity>()
  for place in schema.rules.keys().sorted() {
    rule = schema.rules[place]
    found.append(rare_fields(place, rule, by_place[place], limit))
  }

  found.sorted_by(rarity => rarity.files.size)
}

fn rare_fields(place: Place, rule: Rule, seen: Sightings, limit: Percent) -> List<Rarity> {
  var found = List<Rarity>()
  for name, slot in rule.slots {
    having = seen.showing(:has(name))
    if is_rare(having.size, seen.files.size, limit) {
      found.push(Rarity {
        place,
        shape: :forbidden(:has(name)),
        files: having,
        out_of: seen.files.size,
      })
    }

    // A file that lacks the usual root has another, and is listed for that.
    if place != document_place and is_rare(seen.count_lacking(name), seen.files.size, limit) {
      found.push(Rarity {
        place,
        shape: :missing(name),
        files: seen.lacking(name),
        out_of: seen.files.size,
      })
    }

    usual_kinds = slot.kinds.filter(
      kind => not is_rare(seen.showing(:holds(name, kind)).size, having.size, limit)
    )
    odd_kinds = slot.kinds.filter(kind => not usual_kinds.any(usual => accepts(usual, kind)))
    for fact in [Fact.repeats(name)] + odd_kinds.map(kind => Fact.holds(name, kind)) {
      files = seen.showing(fact)
      if is_rare(files.size, having.size, limit) {
        found.push(Rarity { place, shape: :forbidden(fact), files, out_of: having.size })
      }
    }
  }

  found
}
