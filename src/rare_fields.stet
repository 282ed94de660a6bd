// Finds the fields that are rarely there, missing or repeated, and their rare kinds of value.
import ./elements { Document, Place, document_place }
import ./facts { Fact, Shape }
import ./kinds { Kind, accepts }
import ./rarity { Percent, Rarity, is_rare, is_rare_in, lists }
import ./sightings { Sightings, files_showing }

// Each rare shape of this field is listed, apart from a missing root, and a kind that would pass as
// a usual one.
pub spec fn covers_field(
  found: [Rarity],
  samples: [Document],
  place: Place,
  name: Text,
  limit: Int,
) -> Bool {
  has_kinds = every kind: Kind {
    not occurs(samples, place, name, kind)
      or lists(found, place, :shows(:holds(name, kind)))
      or any usual: Kind {
        occurs(samples, place, name, usual)
          and accepts(usual, kind)
          and not is_rare_in(samples, place, :shows(:holds(name, usual)), limit)
      }
  }

  has_kinds
    and lists_if_rare(found, samples, place, :shows(:has(name)), limit)
    and lists_if_rare(found, samples, place, :shows(:repeats(name)), limit)
    and (place == document_place or lists_if_rare(found, samples, place, :missing(name), limit))
}

spec fn lists_if_rare(
  found: [Rarity],
  samples: [Document],
  place: Place,
  shape: Shape,
  limit: Int,
) -> Bool {
  lists(found, place, shape) or not is_rare_in(samples, place, shape, limit)
}

spec fn occurs(samples: [Document], place: Place, name: Text, kind: Kind) -> Bool {
  not files_showing(samples, place, :holds(name, kind)).is_empty()
}

pub fn rare_shapes_of(
  place: Place,
  name: Text,
  seen: Sightings,
  limit: Percent,
  samples: ProofOnly<List<Document>>,
) -> List<Rarity> {
  proved require seen.describes(samples, place)
  claim every rarity in result { rarity.is_true_of(samples, limit) }
  claim covers_field(result, samples, place, name, limit)

  var found = List<Rarity>()
  having = seen.showing(:has(name))
  out_of = seen.files.size
  if is_rare(having.size, out_of, limit) {
    found.push(Rarity { place, shape: :shows(:has(name)), files: having, out_of })
  }

  proof sightings.lacking_means(seen, samples, place, name)

  // A file that lacks the usual root has another, and is listed for that.
  if place != document_place and is_rare(seen.count_lacking(name), out_of, limit) {
    found.push(Rarity { place, shape: :missing(name), files: seen.lacking(name), out_of })
  }

  kinds = seen.kinds_of(name)
  prove every kind: Kind { kinds.has(kind) == occurs(samples, place, name, kind) }
  usual_kinds =
    kinds.filter(kind => not is_rare(seen.showing(:holds(name, kind)).size, having.size, limit))
  odd_kinds = kinds.filter(kind => not usual_kinds.any(usual => accepts(usual, kind)))
  candidates = [Fact.repeats(name)] + odd_kinds.map(kind => Fact.holds(name, kind))
  for at, fact in candidates {
    invariant lists_if_rare(found, samples, place, :shows(:has(name)), limit)
    invariant place == document_place or lists_if_rare(found, samples, place, :missing(name), limit)
    invariant every done in candidates[..at] {
      lists_if_rare(found, samples, place, :shows(done), limit)
    }

    files = seen.showing(fact)
    if is_rare(files.size, having.size, limit) {
      found.push(Rarity { place, shape: :shows(fact), files, out_of: having.size })
    }
  }

  prove candidates[0] == :repeats(name)
  prove every kind in kinds {
    usual_kinds.has(kind) == not is_rare_in(samples, place, :shows(:holds(name, kind)), limit)
  }

  prove every kind in odd_kinds { lists(found, place, :shows(:holds(name, kind))) }
  found
}
