// A document as the rest of the program sees it: a flat list of elements, each with its fields.
import ./etree { Node, Prefix, Xml }
import ./kinds { Kind, kind_of }

// Elements share a rule if they have the same name, and their parents do too.
pub data Place { parent: Text, name: Text }

Place is Ordered

// The document counts as an element with no name, whose only child is the root.
pub const document_place = Place { parent: "", name: "" }

pub fn Place.child(self, name: Str) -> Place { Place { parent: @name, name } }

// An attribute, whose name begins with @, or a child element and its own text.
pub data Field { name: Text, value: Text, kind: Kind }

pub fn Field.new(name: Str, raw_value: Str) -> Field {
  value = raw_value.trim()
  Field { name, value, kind: kind_of(value) }
}

pub fn is_attribute(name: Str) -> Bool { name.get(0) == '@' }

// `fields` has the attributes, and then the children in order.
pub data Element { place: Place, fields: List<Field> }

// Which element is the parent, and how many of its children so far have this one's name.
data Position { parent: Size, ordinal: Int }

// The elements are in document order, after the document itself, which has no position.
pub type Document {
  pub readonly elements: List<Element>,
  pub readonly prefixes: List<Prefix>,
  positions: List<Position?>,
}

pub fn Document.parse(contents: [u8]) -> Document {
  tree = Xml.parse(contents)
  var document = Document {
    elements: [Element { place: document_place, fields: [] }],
    prefixes: tree.prefixes,
    positions: [none],
  }

  var siblings = Map<(Size, Str), Int>()
  for node in tree.nodes {
    parent: Size = if node.parent is some(index) { index + 1 } else { 0 }
    edit ordinal = siblings.get_or_insert((parent, node.name[..]), 0)
    ordinal += 1
    document.add(node, Position { parent, ordinal })
  }

  document
}

fn Document.add(edit self, node: Node, position: Position) {
  edit parent = @elements[position.parent]
  parent.fields.push(Field(node.name, node.text))
  place = parent.place.child(node.name)

  fields = node.attributes.map(attribute => Field("@{attribute.name}", attribute.value))
  @elements.push(Element { place, fields })
  @positions.push(position)
}

pub fn Document.parent_of(self, index: Size) -> Size? { @positions[index]?.parent }

// Returns an XPath such as /order/item[2]. A first child of its name goes without [1].
pub fn Document.path(self, index: Size, spell: fn(Str) -> Text) -> Text {
  var steps = List<Text>(), at = index
  while @positions[at] is some(position) {
    name = spell(@elements[at].place.name)
    steps.push(if position.ordinal == 1 { name } else { "{name}[{position.ordinal}]" })
    at = position.parent
  }

  "/" + steps.reversed().join("/")
}
