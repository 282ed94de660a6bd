// Remembers which files showed each fact. Files are numbered as they're added, so every list of
// them is in ascending order.
import ./counts { Counts, Tally, tally_means }
import ./elements { Document, Element, Place }
import ./facts { Fact, ever, invariably }
import ./file_lists { files_where, last_is_added, only_if }
import ./kinds { Kind }

// The files that have an element at one place. `throughout` has, for each field, the files in which
// every such element had it.
pub type Sightings {
  pub readonly files: List<Size>,
  pub readonly by_fact: Map<Fact, List<Size>>,
  throughout: Map<Text, List<Size>>,
}

spec fn has_place(elements: [Element], place: Place) -> Bool {
  any element in elements { element.place == place }
}

pub spec fn files_at(samples: [Document], place: Place) -> [Int] {
  opaque
  files_where(samples, elements => has_place(elements, place))
}

pub spec fn files_showing(samples: [Document], place: Place, fact: Fact) -> [Int] {
  opaque
  files_where(samples, elements => ever(elements, place, fact))
}

pub spec fn files_lacking(samples: [Document], place: Place, name: Text) -> [Int] {
  opaque
  files_where(samples, elements => not invariably(elements, place, :has(name)))
}

spec fn files_never_lacking(samples: [Document], place: Place, name: Text) -> [Int] {
  opaque
  files_where(
    samples,
    elements => has_place(elements, place) and invariably(elements, place, :has(name)),
  )
}

// Each list is what a search of the samples would find.
pub spec fn Sightings.describes(self, samples: [Document], place: Place) -> Bool {
  @files == files_at(samples, place)
    and (every fact: Fact { @showing(fact) == files_showing(samples, place, fact) })
    and every name: Text {
      @never_lacking(name) == files_never_lacking(samples, place, name)
    }
}

pub spec fn describe_all(by_place: Map<Place, Sightings>, samples: [Document]) -> Bool {
  every place: Place {
    if by_place.get(place) is some(seen) {
      seen.describes(samples, place)
    } else {
      files_at(samples, place).is_empty()
    }
  }
}

// Notes the last of `samples`, whose number is `file` and whose counts are `in_file`.
pub fn add_file(
  edit by_place: Map<Place, Sightings>,
  file: Size,
  in_file: Counts,
  samples: ProofOnly<List<Document>>,
) {
  proved require samples.size == file + 1 and samples[file].elements == in_file.seen
  proved require describe_all(by_place, samples[..file])
  claim describe_all(by_place, samples)

  for next, tally in in_file.tallies {
    invariant every place: Place {
      if in_file.tallies.has(place) and not _rest.has(place) {
        by_place.get(place) is some(done) and done.describes(samples, place)
      } else {
        identical(by_place.get(place), (old by_place).get(place))
      }
    }

    proof nothing_at(samples[..file], next)
    edit seen =
      by_place.get_or_insert(next, Sightings { files: [], by_fact: Map(), throughout: Map() })
    prove seen.describes(samples[..file], next)
    seen.add(file, tally)
    proof one_more(samples, file, next)
    proof tally_means(in_file, next)
    prove has_place(in_file.seen, next)
    prove seen.describes(samples, next)
  }

  prove every place: Place {
    if not in_file.tallies.has(place) {
      if by_place.get(place) is some(seen) {
        seen.describes(samples, place)
      } else {
        files_at(samples, place).is_empty()
      }
    }
  } by {
    prove not has_place(in_file.seen, place)
    one_more(samples, file, place)
  }
}

// `tally` counts just this file's elements.
fn Sightings.add(edit self, file: Size, tally: Tally) {
  require @files.last() is not some(last) or last < file
  claim @files == old @files + [file]
  claim every shown: Fact {
    @showing(shown) == (old self).showing(shown) + only_if(tally.by_fact.has(shown), file)
  }

  claim every field: Text {
    @never_lacking(field)
      == (old self).never_lacking(field)
        + only_if(tally.by_fact.get(:has(field)) == tally.total, file)
  }

  @files.push(file)
  for fact, count in tally.by_fact {
    invariant every shown: Fact {
      @showing(shown)
        == (old self).showing(shown)
          + only_if(tally.by_fact.has(shown) and not _rest.has(shown), file)
    }

    invariant every field: Text {
      @never_lacking(field)
        == (old self).never_lacking(field) + only_if(
          tally.by_fact.get(:has(field)) == tally.total and not _rest.has(:has(field)),
          file,
        )
    }

    @by_fact.get_or_insert(fact, []).push(file)
    if fact is :has(name) and count == tally.total {
      @throughout.get_or_insert(name, []).push(file)
    }
  }
}

pub fn Sightings.showing(self, fact: Fact) -> [Size] {
  if @by_fact.get(fact) is some(files) { files } else { [] }
}

// The kinds that a field had. Its slot doesn't have them all, if it has a list of codes.
pub fn Sightings.kinds_of(self, name: Str) -> List<Kind> {
  claim every kind: Kind {
    result.has(kind) == not @showing(:holds(name, kind)).is_empty()
  }

  Kind.all.filter(kind => not @showing(:holds(name, kind)).is_empty())
}

fn Sightings.never_lacking(self, name: Str) -> [Size] {
  if @throughout.get(name) is some(files) { files } else { [] }
}

// The files in which some element doesn't have this field.
pub fn Sightings.lacking(self, name: Str) -> List<Size> {
  claim result == without(@files, @never_lacking(name))

  complete = Set.of(@never_lacking(name))
  @files.filter(file => not complete.has(file))
}

spec fn without(files: [Int], others: [Int]) -> [Int] { files.filter(file => not others.has(file)) }

// The size of `lacking`, without the time that it takes to list.
pub fn Sightings.count_lacking(self, name: Str) -> Int { @files.size - @never_lacking(name).size }

pub fn Sightings.count_having_both(self, first: Str, second: Str) -> Int {
  claim if @showing(:has(first)).is_sorted() and @showing(:has(second)).is_sorted() {
    result == @showing(:has(first)).count(file => @showing(:has(second)).has(file))
  }

  files = @showing(:has(first))
  others = @showing(:has(second))
  spec are_sorted = files.is_sorted() and others.is_sorted()
  var count = 0, at = 0
  for index, file in files {
    // The count is right so far, and `at` hasn't passed anything that a later file could match.
    invariant if are_sorted { count == files[..index].count(done => others.has(done)) }
    invariant if are_sorted and at > 0 { index > 0 and others[at - 1] < files[index - 1] }

    while at < others.size and others[at] < file {
      invariant if are_sorted and at > 0 { others[at - 1] < file }

      at += 1
    }

    if others.get(at) == file { count += 1 }
  }

  count
}

pub proof fn lacking_means(seen: Sightings, samples: [Document], place: Place, name: Text) {
  require seen.describes(samples, place)
  claim without(seen.files, seen.never_lacking(name)) == files_lacking(samples, place, name)
  claim seen.count_lacking(name) == files_lacking(samples, place, name).size

  spec complete = files_never_lacking(samples, place, name)

  lacking_is_the_rest(samples, place, name, complete)
}

proof fn lacking_is_the_rest(samples: [Document], place: Place, name: Text, complete: [Int]) {
  require every file, sample in samples {
    complete.has(file)
      == (has_place(sample.elements, place) and invariably(sample.elements, place, :has(name)))
  }

  spec lacking = files_lacking(samples, place, name)
  claim without(files_at(samples, place), complete) == lacking
  claim files_at(samples, place).size
    == files_never_lacking(samples, place, name).size + lacking.size

  if samples.size > 0 {
    one_more(samples, samples.size - 1, place)
    lacking_is_the_rest(samples[..samples.size - 1], place, name, complete)
  }
}

pub proof fn having_both_means(
  seen: Sightings,
  samples: [Document],
  place: Place,
  first: Text,
  second: Text,
) {
  require seen.describes(samples, place)
  claim seen.count_having_both(first, second) == files_showing(samples, place, :has(first))
    .count(file => files_showing(samples, place, :has(second)).has(file))

  prove seen.showing(:has(first)) == files_showing(samples, place, :has(first))
  prove seen.showing(:has(second)) == files_showing(samples, place, :has(second))
  prove seen.showing(:has(first)).is_sorted()
  prove seen.showing(:has(second)).is_sorted()
}

proof fn nothing_at(samples: [Document], place: Place) {
  claim if files_at(samples, place).is_empty() {
    (every fact: Fact { files_showing(samples, place, fact).is_empty() })
      and every name: Text { files_never_lacking(samples, place, name).is_empty() }
  }
}

proof fn one_more(samples: [Document], file: Int, place: Place) {
  require file >= 0, samples.size == file + 1

  spec earlier = samples[..file]
  spec added = samples[file].elements
  claim files_at(samples, place)
    == files_at(earlier, place) + only_if(has_place(added, place), file)
  claim every fact: Fact {
    files_showing(samples, place, fact)
      == files_showing(earlier, place, fact) + only_if(ever(added, place, fact), file)
  } by {
    last_is_added(samples, file, elements => ever(elements, place, fact))
  }

  claim every name: Text {
    files_never_lacking(samples, place, name)
      == files_never_lacking(earlier, place, name)
        + only_if(has_place(added, place) and invariably(added, place, :has(name)), file)
  } by {
    last_is_added(
      samples,
      file,
      elements => has_place(elements, place) and invariably(elements, place, :has(name)),
    )
  }

  last_is_added(samples, file, elements => has_place(elements, place))
}

pub proof fn showing_counted(samples: [Document], place: Place, fact: Fact) {
  claim files_showing(samples, place, fact).size
    == samples.count(sample => ever(sample.elements, place, fact))
}
