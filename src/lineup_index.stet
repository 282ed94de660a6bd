// Searches one place's lineups for the files that have one child anywhere before another.
import ./elements { Document, Place }
import ./file_lists { has_file, set_counted, subset_counted }
import ./lineups {
  Lineup, Lineups, Span, count_with_order, file_has_order, has_lineup, has_order, lines_up,
  spans_of,
}

// One place's lineups, numbered. `files` has the files of each.
pub type LineupIndex {
  files: List<List<Size>>,
  occurrences: Occurrences,
  pub readonly samples: ProofOnly<List<Document>>,
  pub readonly place: ProofOnly<Place>,
}
  claim are_ascending(@occurrences, @files.size) and @samples.size <= Size.max_items()
  claim every file: Int, first: Text, second: Text {
    finds_order(@occurrences, @files, file, first, second)
      == file_has_order(@samples, file, @place, first, second)
  }

// Where a name is in one lineup.
data Occurrence { lineup: Size, span: Span }

// For each name, its occurrences, in the order of the lineups' numbers.
type Occurrences = Map<Text, List<Occurrence>>

spec fn occurrences_of(occurrences: Occurrences, name: Text) -> [Occurrence] {
  if occurrences.get(name) is some(its) { its } else { [] }
}

spec fn is_ascending(its: [Occurrence], count: Int) -> Bool {
  (every occurrence in its { occurrence.lineup < count })
    and every i in 0..its.size, j in 0..its.size {
      if i < j { its[i].lineup < its[j].lineup }
    }
}

spec fn are_ascending(occurrences: Occurrences, count: Int) -> Bool {
  every name: Text { is_ascending(occurrences_of(occurrences, name), count) }
}

spec fn is_before_in_lineup(
  occurrences: Occurrences,
  lineup: Int,
  first: Text,
  second: Text,
) -> Bool {
  first != second and any early in occurrences_of(occurrences, first) {
    any late in occurrences_of(occurrences, second) {
      early.lineup == lineup and late.lineup == lineup and early.span.first < late.span.last
    }
  }
}

// A search of the index would find that this file has a `first` before a `second`.
spec fn finds_order(
  occurrences: Occurrences,
  files: [List<Size>],
  file: Int,
  first: Text,
  second: Text,
) -> Bool {
  any lineup in 0..files.size {
    has_file(files[lineup], file) and is_before_in_lineup(occurrences, lineup, first, second)
  }
}

pub fn LineupIndex.of(lineups: Lineups, place: Place) -> LineupIndex {
  proved require lineups.samples.size <= Size.max_items()
  claim result.samples == lineups.samples and result.place == place

  var occurrences = Occurrences(), files = List<List<Size>>()
  if lineups.by_place.get(place) is some(by_lineup) {
    for next, its_files in by_lineup {
      invariant are_ascending(occurrences, files.size)
      invariant every file: Int, first: Text, second: Text {
        finds_order(occurrences, files, file, first, second) == any lineup: Lineup {
          not _rest.has(lineup)
            and has_lineup(lineups.by_place, place, lineup, file)
            and lines_up(lineup, lineups.names, first, second)
        }
      }

      add_occurrences(edit occurrences, files.size, next, lineups.names)
      files.push(its_files)
    }
  }

  LineupIndex { files, occurrences, samples: lineups.samples, place: proof_only(place) }
}

fn add_occurrences(edit occurrences: Occurrences, number: Size, lineup: [Size], names: Set<Text>) {
  proved require are_ascending(occurrences, number)
  claim are_ascending(occurrences, number + 1)
  claim every at: Int, first: Text, second: Text {
    is_before_in_lineup(occurrences, at, first, second)
      == if at == number {
        lines_up(lineup, names, first, second)
      } else {
        is_before_in_lineup(old occurrences, at, first, second)
      }
  }

  spans = spans_of(lineup)
  for child, span in spans {
    invariant every name: Text {
      occurrences_of(occurrences, name)
        == if names.position(name) is some(at)
            and not _rest.has(at)
            and spans.get(at) is some(its) {
              occurrences_of(old occurrences, name) + [Occurrence { lineup: number, span: its }]
            } else {
              occurrences_of(old occurrences, name)
            }
    }

    occurrences.get_or_insert(names.key_at(child), []).push(Occurrence { lineup: number, span })
  }
}

// Whether more than `most` files have a `first` anywhere before a `second` in one parent. It stops
// as soon as it knows, since a pile in no order at all has millions of pairs to ask about.
pub fn LineupIndex.is_in_more_than(self, first: Text, second: Text, most: Size) -> Bool {
  require first != second
  claim result == (count_with_order(@samples, @place, first, second) > most)

  found = @files_with_order(first, second, most)
  proof found_bounds_count(found, @samples, @place, first, second)
  found.size > most
}

// Returns all of them, unless it has found more than `most` first.
fn LineupIndex.files_with_order(self, first: Text, second: Text, most: Size) -> Set<Size> {
  proved require first != second
  claim every file in result.keys() { finds_order(@occurrences, @files, file, first, second) }
  claim result.size > most or every file: Int {
    if finds_order(@occurrences, @files, file, first, second) { has_file(result.keys(), file) }
  }

  var found = Set<Size>()
  early = @occurrences.get(first) else return found
  late = @occurrences.get(second) else return found
  fewer = if early.size < late.size { early } else { late }
  for at, occurrence in fewer {
    invariant every file in found.keys() { finds_order(@occurrences, @files, file, first, second) }
    invariant every done in fewer[..at] {
      if is_before_in_lineup(@occurrences, done.lineup, first, second) {
        every file in @files[done.lineup] { found.has(file) }
      }
    }

    (one, other) = if early.size < late.size {
      (occurrence.span, span_in(late, occurrence.lineup) else continue)
    } else {
      (span_in(early, occurrence.lineup) else continue, occurrence.span)
    }

    if one.first >= other.last { continue }
    prove is_before_in_lineup(@occurrences, occurrence.lineup, first, second)
    add_up_to(edit found, @files[occurrence.lineup], most)
    if found.size > most { return found }
  }

  found
}

fn span_in(occurrences: [Occurrence], lineup: Size) -> Span? {
  proved require every i in 0..occurrences.size, j in 0..occurrences.size {
    if i < j { occurrences[i].lineup < occurrences[j].lineup }
  }

  claim every occurrence in occurrences {
    if occurrence.lineup == lineup { result == occurrence.span }
  }

  claim if result is some(span) { occurrences.has(Occurrence { lineup, span }) }

  occurrence = try occurrences.get(occurrences.partition_point(other => other.lineup < lineup))
  if occurrence.lineup == lineup { occurrence.span } else { none }
}

fn add_up_to(edit found: Set<Size>, files: [Size], most: Size) {
  claim every file in found.keys() { (old found).has(file) or files.has(file) }
  claim every file in (old found).keys() { found.has(file) }
  claim found.size > most or every file in files { found.has(file) }

  for file in files {
    found.add(file)
    if found.size > most { return }
  }
}

// Some of the files with an order are no more than its count, and all of them are just that.
proof fn found_bounds_count(
  found: Set<Size>,
  samples: [Document],
  place: Place,
  first: Text,
  second: Text,
) {
  require every file in found.keys() { file_has_order(samples, file, place, first, second) }
  claim found.size <= count_with_order(samples, place, first, second)
  claim if every file: Int {
    if file_has_order(samples, file, place, first, second) { has_file(found.keys(), file) }
  } {
    found.size == count_with_order(samples, place, first, second)
  }

  subset_counted(found, samples, elements => has_order(elements, place, first, second))
  if every file: Int {
    if file_has_order(samples, file, place, first, second) { has_file(found.keys(), file) }
  } {
    set_counted(found, samples, elements => has_order(elements, place, first, second))
  }
}
