// Finds the rare codes of a field that has a list. A code is judged together with its tail, which
// is all the codes that are in no more files, so that a long tail of proper codes isn't rare.
import ./code_files { FilesByCode, count_with_any, files_with_code, has_code, is_code, is_complete }
import ./elements { Document, Place }
import ./kinds { Kind, kind_of }
import ./rarity { Percent, Rarity, lists }
import ./sightings { files_showing }
import ./survey { Survey }

pub spec fn is_rare_code(
  samples: [Document],
  place: Place,
  name: Text,
  code: Text,
  limit: Int,
) -> Bool {
  tail = tail_size(samples, place, name, files_with_code(samples, place, name, code).size)
  not files_with_code(samples, place, name, code).is_empty()
    and tail * 100 <= files_showing(samples, place, :has(name)).size * limit
}

// How many files have one of the field's codes that's in at most `most` files.
spec fn tail_size(samples: [Document], place: Place, name: Text, most: Int) -> Int {
  opaque
  samples.count(sample => any code: Text {
    has_code(sample.elements, place, name, code)
      and files_with_code(samples, place, name, code).size <= most
  })
}

// Each rare code of this field is listed, or else its kind is.
pub spec fn covers_codes(
  found: [Rarity],
  samples: [Document],
  place: Place,
  name: Text,
  limit: Int,
) -> Bool {
  every code: Text {
    if is_rare_code(samples, place, name, code, limit) {
      lists(found, place, :has_value(name, code)) or lists_kind_of(found, place, name, code)
    }
  }
}

// `others` are the field's other rare shapes. A code is left out if its kind is among them.
pub fn rare_codes(
  place: Place,
  name: Text,
  others: [Rarity],
  survey: Survey,
  limit: Percent,
) -> List<Rarity> {
  claim every rarity in result { rarity.is_true_of(survey.samples, limit) }
  claim every code: Text {
    if is_rare_code(survey.samples, place, name, code, limit) {
      lists(result, place, :has_value(name, code)) != lists_kind_of(others, place, name, code)
    }
  }

  by_code = survey.codes.kept(place, name) else panic("a list is made from codes that were kept")
  seen = survey.sightings[place]
  prove seen.describes(survey.samples, place)
  out_of = seen.showing(:has(name)).size
  tail = rare_tail(place, name, by_code, out_of, limit, survey.samples)

  var found = List<Rarity>()
  for at, next in tail {
    invariant every rarity in found { rarity.is_true_of(survey.samples, limit) }
    invariant every code: Text {
      lists(found, place, :has_value(name, code))
        == (tail[..at].has(code) and not lists_kind_of(others, place, name, code))
    }

    if has_kind_of(others, place, name, next) { continue }
    proof in_own_tail(survey.samples, place, name, next)
    found.push(Rarity { place, shape: :has_value(name, next), files: by_code[next], out_of })
  }

  found
}

fn has_kind_of(found: [Rarity], place: Place, name: Text, code: Text) -> Bool {
  claim result == lists_kind_of(found, place, name, code)

  kind = kind_of(code)
  found.any(rarity => rarity.place == place and rarity.shape == :shows(:holds(name, kind)))
}

spec fn lists_kind_of(found: [Rarity], place: Place, name: Text, code: Text) -> Bool {
  any kind: Kind {
    is_kind_of(code, kind) and lists(found, place, :shows(:holds(name, kind)))
  }
}

spec fn is_kind_of(code: Text, kind: Kind) -> Bool {
  opaque
  kind_of(code) returns _ and kind_of(code) == kind
}

// The rare codes, in order.
fn rare_tail(
  place: Place,
  name: Text,
  by_code: FilesByCode,
  out_of: Size,
  limit: Percent,
  samples: ProofOnly<List<Document>>,
) -> List<Text> {
  proved require samples.size <= Size.max_items() and is_complete(by_code, samples, place, name)
  proved require out_of == files_showing(samples, place, :has(name)).size
  claim every code: Text {
    result.has(code) == is_rare_code(samples, place, name, code, limit)
  }

  // Tails only grow, so this bisects for the most files that a rare code can be in.
  var most = 0, too_many = out_of * limit / 100 + 1
  while too_many - most > 1 {
    invariant most == 0 or tail_size(samples, place, name, most) * 100 <= out_of * limit
    invariant max(too_many, tail_size(samples, place, name, too_many)) * 100 > out_of * limit

    middle = (most + too_many) / 2
    tail = codes_up_to(by_code, middle)
    together = code_files.files_with_any(by_code, tail)
    proof code_files.union_means(together, by_code, tail, samples, place, name)
    proof tail_means(by_code, tail, samples, place, name, middle)
    if together.size * 100 <= out_of * limit { most = middle } else { too_many = middle }
  }

  prove every code: Text {
    is_rare_code(samples, place, name, code, limit)
      == (0 < files_with_code(samples, place, name, code).size <= most)
  } by {
    // A code's tail is no longer than one that's rare, or no shorter than one that isn't.
    in_own_tail(samples, place, name, code)
    tails_grow(samples, place, name, files_with_code(samples, place, name, code).size, most)
    tails_grow(samples, place, name, too_many, files_with_code(samples, place, name, code).size)
  }

  codes_up_to(by_code, most).sorted()
}

fn codes_up_to(by_code: FilesByCode, most: Int) -> List<Text> {
  claim are_up_to(result, by_code, most)

  by_code.keys().filter(code => by_code[code].size <= most)
}

spec fn are_up_to(tail: [Text], by_code: FilesByCode, most: Int) -> Bool {
  every code: Text {
    tail.has(code) == (by_code.get(code) is some(files) and files.size <= most)
  }
}

proof fn tail_means(
  by_code: FilesByCode,
  tail: [Text],
  samples: [Document],
  place: Place,
  name: Text,
  most: Int,
) {
  require is_complete(by_code, samples, place, name), are_up_to(tail, by_code, most)
  claim count_with_any(samples, place, name, tail) == tail_size(samples, place, name, most)

  code_files.complete_means(by_code, samples, place, name)
  prove every code: Text {
    tail.has(code)
      == (is_code(samples, place, name, code)
        and files_with_code(samples, place, name, code).size <= most)
  }
}

proof fn tails_grow(samples: [Document], place: Place, name: Text, fewer: Int, more: Int) {
  claim if fewer <= more {
    tail_size(samples, place, name, fewer) <= tail_size(samples, place, name, more)
  }
}

proof fn in_own_tail(samples: [Document], place: Place, name: Text, code: Text) {
  spec own = files_with_code(samples, place, name, code).size
  claim own <= tail_size(samples, place, name, own)
}
