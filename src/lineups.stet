// Remembers which children came before which, however far apart they were. The pairs themselves
// would grow with the square of an element's children, so each different lineup is kept instead.
import ./elements { Document, Element, Field, Place, is_attribute }
import ./facts { is_ordered_pair }
import ./file_lists { set_counted, subset_counted }
import ./sightings { files_showing }

// Some `first` is anywhere before some `second`, and both are children.
spec fn comes_before(fields: [Field], first: Text, second: Text) -> Bool {
  is_ordered_pair(first, second) and any i in 0..fields.size, j in 0..fields.size {
    i < j and fields[i].name == first and fields[j].name == second
  }
}

spec fn has_order(elements: [Element], place: Place, first: Text, second: Text) -> Bool {
  any element in elements {
    element.place == place and comes_before(element.fields, first, second)
  }
}

pub spec fn count_with_order(samples: [Document], place: Place, first: Text, second: Text) -> Int {
  samples.count(sample => has_order(sample.elements, place, first, second))
}

spec fn file_has_order(
  samples: [Document],
  file: Int,
  place: Place,
  first: Text,
  second: Text,
) -> Bool {
  0 <= file < samples.size and has_order(samples[file].elements, place, first, second)
}

// An element's children in order, by their names' positions in `Lineups.names`. It has just the
// first and the last child of each name, since those settle what came before what.
type Lineup = List<Size>

spec fn is_before(children: [Size], one: Int, other: Int) -> Bool {
  one != other and any i in 0..children.size, j in 0..children.size {
    i < j and children[i] == one and children[j] == other
  }
}

spec fn lines_up(lineup: [Size], names: Set<Text>, first: Text, second: Text) -> Bool {
  names.position(first) is some(one)
    and names.position(second) is some(other)
    and is_before(lineup, one, other)
}

spec fn is_named(lineup: [Size], names: Set<Text>) -> Bool {
  every child in lineup { child < names.size }
}

// No name has moved, and any new ones are at the end.
spec fn extends(now: Set<Text>, was: Set<Text>) -> Bool {
  now.size >= was.size and every name: Text {
    if was.position(name) is some(at) {
      now.position(name) == at
    } else {
      now.position(name) is not some(at) or at >= was.size
    }
  }
}

// For each lineup, the files that have it.
type FilesByLineup = Map<Lineup, List<Size>>

type ByPlace = Map<Place, FilesByLineup>

spec fn has_file(files: [Size], file: Int) -> Bool {
  any other in files { other == file }
}

spec fn has_lineup(by_place: ByPlace, place: Place, lineup: Lineup, file: Int) -> Bool {
  by_place.get(place) is some(by_lineup)
    and by_lineup.get(lineup) is some(files)
    and has_file(files, file)
}

spec fn notes(
  by_place: ByPlace,
  names: Set<Text>,
  file: Int,
  place: Place,
  first: Text,
  second: Text,
) -> Bool {
  any lineup: Lineup {
    has_lineup(by_place, place, lineup, file) and lines_up(lineup, names, first, second)
  }
}

spec fn are_named(by_place: ByPlace, names: Set<Text>) -> Bool {
  every place: Place, lineup: Lineup, file: Int {
    if has_lineup(by_place, place, lineup, file) { is_named(lineup, names) }
  }
}

pub type Lineups {
  names: Set<Text> = Set(),
  by_place: ByPlace = Map(),
  pub readonly samples: ProofOnly<List<Document>> = proof_only([]),
}
  claim are_named(@by_place, @names)
  claim every file: Int, place: Place, first: Text, second: Text {
    notes(@by_place, @names, file, place, first, second)
      == file_has_order(@samples, file, place, first, second)
  }

pub fn Lineups.new() -> Lineups {
  claim result.samples.is_empty()

  Lineups {}
}

pub fn Lineups.add(edit self, file: Size, document: Document) {
  proved require file == @samples.size
  claim @samples == old @samples + [document]

  for at, element in document.elements {
    invariant are_named(@by_place, @names)
    invariant every number: Int, place: Place, first: Text, second: Text {
      notes(@by_place, @names, number, place, first, second)
        == (notes(old @by_place, old @names, number, place, first, second)
          or (number == file and has_order(document.elements[..at], place, first, second)))
    }

    add_element(edit @by_place, edit @names, file, element)
  }

  @samples = proof_only(@samples + [document])
}

fn add_element(edit by_place: ByPlace, edit names: Set<Text>, file: Size, element: Element) {
  proved require are_named(by_place, names)
  claim are_named(by_place, names)
  claim every number: Int, place: Place, first: Text, second: Text {
    notes(by_place, names, number, place, first, second)
      == (notes(old by_place, old names, number, place, first, second)
        or (number == file
          and place == element.place
          and comes_before(element.fields, first, second)))
  }

  if element.fields.size < 2 { return }
  lineup = ends_of(children_of(element.fields, edit names))
  note(edit by_place, element.place, lineup, file)
}

fn note(edit by_place: ByPlace, place: Place, lineup: Lineup, file: Size) {
  claim every any_place: Place, any_lineup: Lineup, number: Int {
    has_lineup(by_place, any_place, any_lineup, number)
      == (has_lineup(old by_place, any_place, any_lineup, number)
        or (any_place == place and any_lineup == lineup and number == file))
  }

  edit files = by_place.get_or_insert(place, Map()).get_or_insert(lineup, [])
  if files.last() != file { files.push(file) }
}

fn number_of(name: Text, edit names: Set<Text>) -> Size {
  claim extends(names, old names) and names.position(name) == result
  claim every other: Text {
    if names.position(other) == result { other == name }
  }

  names.add(name)
  names.position(name) else panic("it was just added")
}

fn children_of(fields: [Field], edit names: Set<Text>) -> List<Size> {
  claim extends(names, old names) and is_named(result, names)
  claim every first: Text, second: Text {
    lines_up(result, names, first, second) == comes_before(fields, first, second)
  }

  var children = List<Size>()
  for at, field in fields {
    invariant every name: Text {
      (names.position(name) is some(child) and children.has(child))
        == (not is_attribute(name) and fields[..at].any(done => done.name == name))
    }

    if not is_attribute(field.name) { children.push(number_of(field.name, edit names)) }
  }

  children
}

fn ends_of(children: [Size]) -> Lineup {
  claim every child in result { children.has(child) }
  claim every one: Int, other: Int {
    is_before(result, one, other) == is_before(children, one, other)
  }

  spans = spans_of(children)
  var lineup = List<Size>()
  for at, child in children {
    invariant every one: Size {
      lineup.has(one) == (spans.get(one) is some(its) and its.first < at)
    }

    invariant every one: Int, other: Int {
      if is_before(lineup, one, other) { is_before(children, one, other) }
    }

    invariant every one, early in spans {
      every other, late in spans {
        if one != other and early.first < late.last < at { is_before(lineup, one, other) }
      }
    }

    span = spans[child]
    if at == span.first or at == span.last { lineup.push(child) }
  }

  lineup
}

// Where a child first and last occurs.
data Span { first: Size, last: Size }

spec fn are_spans(spans: Map<Size, Span>, children: [Size]) -> Bool {
  (every child, span in spans {
    children.get(span.first) == child and children.get(span.last) == child
  })
    and every at, child in children {
      spans.get(child) is some(span) and span.first <= at <= span.last
    }
}

fn spans_of(children: [Size]) -> Map<Size, Span> {
  claim are_spans(result, children)

  var spans = Map<Size, Span>()
  for at, child in children {
    invariant are_spans(spans, children[..at])

    spans.get_or_insert(child, Span { first: at, last: at }).last = at
  }

  spans
}

// Where a name is in one lineup.
data Entry { lineup: Size, span: Span }

// For each name, its entries, in the order of the lineups' numbers.
type Entries = Map<Text, List<Entry>>

spec fn entries_of(entries: Entries, name: Text) -> [Entry] {
  if entries.get(name) is some(its) { its } else { [] }
}

spec fn is_ascending(its: [Entry], count: Int) -> Bool {
  (every entry in its { entry.lineup < count }) and every i in 0..its.size, j in 0..its.size {
    if i < j { its[i].lineup < its[j].lineup }
  }
}

spec fn are_ascending(entries: Entries, count: Int) -> Bool {
  every name: Text { is_ascending(entries_of(entries, name), count) }
}

spec fn is_entered(entries: Entries, lineup: Int, first: Text, second: Text) -> Bool {
  first != second and any early in entries_of(entries, first) {
    any late in entries_of(entries, second) {
      early.lineup == lineup and late.lineup == lineup and early.span.first < late.span.last
    }
  }
}

spec fn indexes(
  entries: Entries,
  files: [List<Size>],
  file: Int,
  first: Text,
  second: Text,
) -> Bool {
  any lineup in 0..files.size {
    has_file(files[lineup], file) and is_entered(entries, lineup, first, second)
  }
}

// One place's lineups, numbered, with their files.
pub type Orders {
  files: List<List<Size>>,
  entries: Entries,
  pub readonly samples: ProofOnly<List<Document>>,
  pub readonly place: ProofOnly<Place>,
}
  claim are_ascending(@entries, @files.size) and @samples.size <= Size.max_items()
  claim every file: Int, first: Text, second: Text {
    indexes(@entries, @files, file, first, second)
      == file_has_order(@samples, file, @place, first, second)
  }

pub fn Lineups.at(self, place: Place) -> Orders {
  proved require @samples.size <= Size.max_items()
  claim result.samples == @samples and result.place == place

  var entries = Entries(), files = List<List<Size>>()
  if @by_place.get(place) is some(by_lineup) {
    for next, its_files in by_lineup {
      invariant are_ascending(entries, files.size)
      invariant every file: Int, first: Text, second: Text {
        indexes(entries, files, file, first, second) == any lineup: Lineup {
          not _rest.has(lineup)
            and has_lineup(@by_place, place, lineup, file)
            and lines_up(lineup, @names, first, second)
        }
      }

      enter(edit entries, files.size, next, @names)
      files.push(its_files)
    }
  }

  Orders { files, entries, samples: @samples, place: proof_only(place) }
}

fn enter(edit entries: Entries, number: Size, lineup: [Size], names: Set<Text>) {
  proved require are_ascending(entries, number)
  claim are_ascending(entries, number + 1)
  claim every at: Int, first: Text, second: Text {
    is_entered(entries, at, first, second)
      == if at == number {
        lines_up(lineup, names, first, second)
      } else {
        is_entered(old entries, at, first, second)
      }
  }

  spans = spans_of(lineup)
  for child, span in spans {
    invariant every name: Text {
      entries_of(entries, name)
        == if names.position(name) is some(at)
            and not _rest.has(at)
            and spans.get(at) is some(its) {
              entries_of(old entries, name) + [Entry { lineup: number, span: its }]
            } else {
              entries_of(old entries, name)
            }
    }

    entries.get_or_insert(names.key_at(child), []).push(Entry { lineup: number, span })
  }
}

fn span_in(entries: [Entry], lineup: Size) -> Span? {
  proved require every i in 0..entries.size, j in 0..entries.size {
    if i < j { entries[i].lineup < entries[j].lineup }
  }

  claim every entry in entries {
    if entry.lineup == lineup { result == entry.span }
  }

  claim if result is some(span) { entries.has(Entry { lineup, span }) }

  entry = try entries.get(entries.partition_point(other => other.lineup < lineup))
  if entry.lineup == lineup { entry.span } else { none }
}

// Whether more than `most` files have a `first` anywhere before a `second` in one parent. It stops
// as soon as it knows, since a pile in no order at all has millions of pairs to ask about.
pub fn Orders.is_in_more_than(self, first: Text, second: Text, most: Size) -> Bool {
  require first != second
  claim result == (count_with_order(@samples, @place, first, second) > most)

  found = @files_with(first, second, most)
  proof counted(found, @samples, @place, first, second)
  found.size > most
}

proof fn counted(found: Set<Size>, samples: [Document], place: Place, first: Text, second: Text) {
  require every file in found.keys() { file_has_order(samples, file, place, first, second) }
  claim found.size <= count_with_order(samples, place, first, second)
  claim if every file: Int {
    if file_has_order(samples, file, place, first, second) { has_file(found.keys(), file) }
  } {
    found.size == count_with_order(samples, place, first, second)
  }

  subset_counted(found, samples, elements => has_order(elements, place, first, second))
  if every file: Int {
    if file_has_order(samples, file, place, first, second) { has_file(found.keys(), file) }
  } {
    set_counted(found, samples, elements => has_order(elements, place, first, second))
  }
}

fn Orders.files_with(self, first: Text, second: Text, most: Size) -> Set<Size> {
  proved require first != second
  claim every file in result.keys() { indexes(@entries, @files, file, first, second) }
  claim result.size > most or every file: Int {
    if indexes(@entries, @files, file, first, second) { has_file(result.keys(), file) }
  }

  var found = Set<Size>()
  early = @entries.get(first) else return found
  late = @entries.get(second) else return found
  fewer = if early.size < late.size { early } else { late }
  for at, entry in fewer {
    invariant every file in found.keys() { indexes(@entries, @files, file, first, second) }
    invariant every done in fewer[..at] {
      if is_entered(@entries, done.lineup, first, second) {
        every file in @files[done.lineup] { found.has(file) }
      }
    }

    (one, other) = if early.size < late.size {
      (entry.span, span_in(late, entry.lineup) else continue)
    } else {
      (span_in(early, entry.lineup) else continue, entry.span)
    }

    if one.first >= other.last { continue }
    prove is_entered(@entries, entry.lineup, first, second)
    add_up_to(edit found, @files[entry.lineup], most)
    if found.size > most { return found }
  }

  found
}

fn add_up_to(edit found: Set<Size>, files: [Size], most: Size) {
  claim every file in found.keys() { (old found).has(file) or files.has(file) }
  claim every file in (old found).keys() { found.has(file) }
  claim found.size > most or every file in files { found.has(file) }

  for file in files {
    found.add(file)
    if found.size > most { return }
  }
}

// What comes directly before also comes anywhere before.
pub proof fn direct_orders_count(samples: [Document], place: Place, first: Text, second: Text) {
  claim files_showing(samples, place, :precedes(first, second)).size
    <= count_with_order(samples, place, first, second)

  sightings.showing_counted(samples, place, :precedes(first, second))
}
