// Remembers which children came before which, however far apart they were. The pairs themselves
// would grow with the square of an element's children, so each different lineup is kept instead.
// lineup_index.stet searches them.
import ./elements { Document, Element, Field, Place, is_attribute }
import ./facts { is_ordered_pair }
import ./file_lists { has_file }
import ./sightings { files_showing }

// Some `first` is anywhere before some `second`, and both are children.
spec fn comes_before(fields: [Field], first: Text, second: Text) -> Bool {
  is_ordered_pair(first, second) and any i in 0..fields.size, j in 0..fields.size {
    i < j and fields[i].name == first and fields[j].name == second
  }
}

pub spec fn has_order(elements: [Element], place: Place, first: Text, second: Text) -> Bool {
  any element in elements {
    element.place == place and comes_before(element.fields, first, second)
  }
}

pub spec fn count_with_order(samples: [Document], place: Place, first: Text, second: Text) -> Int {
  samples.count(sample => has_order(sample.elements, place, first, second))
}

pub spec fn file_has_order(
  samples: [Document],
  file: Int,
  place: Place,
  first: Text,
  second: Text,
) -> Bool {
  0 <= file < samples.size and has_order(samples[file].elements, place, first, second)
}

// What comes directly before also comes anywhere before.
pub proof fn direct_orders_count(samples: [Document], place: Place, first: Text, second: Text) {
  claim files_showing(samples, place, :precedes(first, second)).size
    <= count_with_order(samples, place, first, second)

  sightings.showing_counted(samples, place, :precedes(first, second))
}

// An element's children in order, by their names' positions in `Lineups.names`. It has just the
// first and the last child of each name, since those settle what came before what.
pub type Lineup = List<Size>

spec fn is_before(children: [Size], one: Int, other: Int) -> Bool {
  one != other and any i in 0..children.size, j in 0..children.size {
    i < j and children[i] == one and children[j] == other
  }
}

pub spec fn lines_up(lineup: [Size], names: Set<Text>, first: Text, second: Text) -> Bool {
  names.position(first) is some(one)
    and names.position(second) is some(other)
    and is_before(lineup, one, other)
}

spec fn is_named(lineup: [Size], names: Set<Text>) -> Bool {
  every child in lineup { child < names.size }
}

// No name has moved, and any new ones are at the end.
spec fn extends(now: Set<Text>, was: Set<Text>) -> Bool {
  now.size >= was.size and every name: Text {
    if was.position(name) is some(at) {
      now.position(name) == at
    } else {
      now.position(name) is not some(at) or at >= was.size
    }
  }
}

// For each lineup, the files that have it.
type FilesByLineup = Map<Lineup, List<Size>>

type ByPlace = Map<Place, FilesByLineup>

pub spec fn has_lineup(by_place: ByPlace, place: Place, lineup: Lineup, file: Int) -> Bool {
  by_place.get(place) is some(by_lineup)
    and by_lineup.get(lineup) is some(files)
    and has_file(files, file)
}

// One of the lineups that were recorded for this file has a `first` before a `second`.
spec fn records_order(
  by_place: ByPlace,
  names: Set<Text>,
  file: Int,
  place: Place,
  first: Text,
  second: Text,
) -> Bool {
  any lineup: Lineup {
    has_lineup(by_place, place, lineup, file) and lines_up(lineup, names, first, second)
  }
}

spec fn are_named(by_place: ByPlace, names: Set<Text>) -> Bool {
  every place: Place, lineup: Lineup, file: Int {
    if has_lineup(by_place, place, lineup, file) { is_named(lineup, names) }
  }
}

pub type Lineups {
  pub readonly names: Set<Text> = Set(),
  pub readonly by_place: ByPlace = Map(),
  pub readonly samples: ProofOnly<List<Document>> = proof_only([]),
}
  claim are_named(@by_place, @names)
  claim every file: Int, place: Place, first: Text, second: Text {
    records_order(@by_place, @names, file, place, first, second)
      == file_has_order(@samples, file, place, first, second)
  }

pub fn Lineups.new() -> Lineups {
  claim result.samples.is_empty()

  Lineups {}
}

pub fn Lineups.add(edit self, file: Size, document: Document) {
  proved require file == @samples.size
  claim @samples == old @samples + [document]

  for at, element in document.elements {
    invariant are_named(@by_place, @names)
    invariant every number: Int, place: Place, first: Text, second: Text {
      records_order(@by_place, @names, number, place, first, second)
        == (records_order(old @by_place, old @names, number, place, first, second)
          or (number == file and has_order(document.elements[..at], place, first, second)))
    }

    add_element(edit @by_place, edit @names, file, element)
  }

  @samples = proof_only(@samples + [document])
}

fn add_element(edit by_place: ByPlace, edit names: Set<Text>, file: Size, element: Element) {
  proved require are_named(by_place, names)
  claim are_named(by_place, names)
  claim every number: Int, place: Place, first: Text, second: Text {
    records_order(by_place, names, number, place, first, second)
      == (records_order(old by_place, old names, number, place, first, second)
        or (number == file
          and place == element.place
          and comes_before(element.fields, first, second)))
  }

  if element.fields.size < 2 { return }
  lineup = ends_of(children_of(element.fields, edit names))
  record_lineup(edit by_place, element.place, lineup, file)
}

fn record_lineup(edit by_place: ByPlace, place: Place, lineup: Lineup, file: Size) {
  claim every any_place: Place, any_lineup: Lineup, number: Int {
    has_lineup(by_place, any_place, any_lineup, number)
      == (has_lineup(old by_place, any_place, any_lineup, number)
        or (any_place == place and any_lineup == lineup and number == file))
  }

  edit files = by_place.get_or_insert(place, Map()).get_or_insert(lineup, [])
  if files.last() != file { files.push(file) }
}

fn number_of(name: Text, edit names: Set<Text>) -> Size {
  claim extends(names, old names) and names.position(name) == result
  claim every other: Text {
    if names.position(other) == result { other == name }
  }

  names.add(name)
  names.position(name) else panic("it was just added")
}

fn children_of(fields: [Field], edit names: Set<Text>) -> List<Size> {
  claim extends(names, old names) and is_named(result, names)
  claim every first: Text, second: Text {
    lines_up(result, names, first, second) == comes_before(fields, first, second)
  }

  var children = List<Size>()
  for at, field in fields {
    invariant every name: Text {
      (names.position(name) is some(child) and children.has(child))
        == (not is_attribute(name) and fields[..at].any(done => done.name == name))
    }

    if not is_attribute(field.name) { children.push(number_of(field.name, edit names)) }
  }

  children
}

fn ends_of(children: [Size]) -> Lineup {
  claim every child in result { children.has(child) }
  claim every one: Int, other: Int {
    is_before(result, one, other) == is_before(children, one, other)
  }

  spans = spans_of(children)
  var lineup = List<Size>()
  for at, child in children {
    invariant every one: Size {
      lineup.has(one) == (spans.get(one) is some(its) and its.first < at)
    }

    invariant every one: Int, other: Int {
      if is_before(lineup, one, other) { is_before(children, one, other) }
    }

    invariant every one, early in spans {
      every other, late in spans {
        if one != other and early.first < late.last < at { is_before(lineup, one, other) }
      }
    }

    span = spans[child]
    if at == span.first or at == span.last { lineup.push(child) }
  }

  lineup
}

// Where a child first and last occurs.
pub data Span { first: Size, last: Size }

spec fn are_spans(spans: Map<Size, Span>, children: [Size]) -> Bool {
  (every child, span in spans {
    children.get(span.first) == child and children.get(span.last) == child
  })
    and every at, child in children {
      spans.get(child) is some(span) and span.first <= at <= span.last
    }
}

pub fn spans_of(children: [Size]) -> Map<Size, Span> {
  claim are_spans(result, children)

  var spans = Map<Size, Span>()
  for at, child in children {
    invariant are_spans(spans, children[..at])

    spans.get_or_insert(child, Span { first: at, last: at }).last = at
  }

  spans
}
