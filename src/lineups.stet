// Remembers which children came before which, however far apart they were. The pairs themselves
// would grow with the square of an element's children, so each different lineup is kept instead.
import ./elements { Document, Field, Place, is_attribute }

// An element's children in order, by their names' positions in `Lineups.names`. It has just the
// first and the last child of each name, since those settle what came before what.
type Lineup = List<Size>

// For each lineup, the files that have it.
type FilesByLineup = Map<Lineup, List<Size>>

pub type Lineups { names: Set<Text> = Set(), by_place: Map<Place, FilesByLineup> = Map() }

pub fn Lineups.new() -> Lineups { Lineups {} }

pub fn Lineups.add(edit self, file: Size, document: Document) {
  for element in document.elements {
    if element.fields.size < 2 { continue }
    lineup = lineup_of(element.fields, edit @names)
    edit files = @by_place.get_or_insert(element.place, Map()).get_or_insert(lineup, [])
    if files.last() != file { files.push(file) }
  }
}

fn lineup_of(fields: [Field], edit names: Set<Text>) -> Lineup {
  var children = List<Size>()
  for field in fields {
    if is_attribute(field.name) { continue }
    names.add(field.name)
    children.push(names.position(field.name) else panic("it was just added"))
  }

  spans = spans_of(children)
  var lineup = List<Size>()
  for at, child in children {
    span = spans[child]
    if at == span.first or at == span.last { lineup.push(child) }
  }

  lineup
}

// Where a child first and last occurs.
data Span { first: Size, last: Size }

fn spans_of(children: [Size]) -> Map<Size, Span> {
  var spans = Map<Size, Span>()
  for at, child in children {
    spans.get_or_insert(child, Span { first: at, last: at }).last = at
  }

  spans
}

// Where a name is in one lineup.
data Entry { lineup: Size, span: Span }

// One place's lineups, numbered, with their files. Each name's entries are in the lineups' order.
pub type Orders { files: List<List<Size>> = [], entries: Map<Text, List<Entry>> = Map() }

pub fn Lineups.at(self, place: Place) -> Orders {
  var orders = Orders {}
  by_lineup = @by_place.get(place) else return orders
  for lineup, files in by_lineup {
    for child, span in spans_of(lineup) {
      orders.entries.get_or_insert(@names.key_at(child), [])
        .push(Entry { lineup: orders.files.size, span })
    }

    orders.files.push(files)
  }

  orders
}

fn span_in(entries: [Entry], lineup: Size) -> Span? {
  entry = try entries.get(entries.partition_point(other => other.lineup < lineup))
  if entry.lineup == lineup { entry.span } else { none }
}

// Whether more than `most` files have a `first` anywhere before a `second` in one parent. It stops
// as soon as it knows, since a pile in no order at all has millions of pairs to ask about.
pub fn Orders.is_in_more_than(self, first: Text, second: Text, most: Size) -> Bool {
  early = @entries.get(first) else return false
  late = @entries.get(second) else return false
  var found = Set<Size>()
  for entry in if early.size < late.size { early } else { late } {
    (one, other) = if early.size < late.size {
      (entry.span, span_in(late, entry.lineup) else continue)
    } else {
      (span_in(early, entry.lineup) else continue, entry.span)
    }

    if one.first >= other.last { continue }
    for file in @files[entry.lineup] {
      found.add(file)
      if found.size > most { return true }
    }
  }

  false
}
