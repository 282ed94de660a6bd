// A document as the rest of the program sees it: a flat list of elements, each with its fields.
import ./etree { Attribute, Node, Prefix, Tree, Xml }
import ./kinds { Kind, kind_of }

// Elements share a rule if they have the same name, and their parents do too.
pub data Place { parent: Text, name: Text }

Place is Ordered

// The document counts as an element with no name, whose only child is the root.
pub const document_place = Place { parent: "", name: "" }

pub fn Place.child(self, name: Str) -> Place { Place { parent: @name, name } }

// An attribute, whose name begins with @, or a child element and its own text.
pub data Field { name: Text, value: Text, kind: Kind }

pub fn Field.new(name: Str, raw_value: Str) -> Field {
  claim is_field(result, name.bytes, raw_value)

  value = raw_value.trim()
  Field { name, value, kind: kind_of(value) }
}

pub fn is_attribute(name: Str) -> Bool { name.get(0) == '@' }

// `fields` has the attributes, and then the children in order.
pub data Element { place: Place, fields: List<Field> }

// Which element is the parent, and how many of its children so far have this one's name.
data Position { parent: Size, ordinal: Int }

// The elements are in document order, after the document itself, which has no position.
pub type Document {
  pub readonly elements: List<Element>,
  pub readonly prefixes: List<Prefix>,
  positions: List<Position?>,
}

pub fn Document.parse(contents: [u8]) -> Document {
  claim if succeeds {
    any Xml.parse(given) returned tree {
      given == contents and mirrors(result.elements, tree.nodes)
    }
  }

  Document.of(Xml.parse(contents))
}

// There's an element for the document and for each node, with the right place and fields.
pub spec fn mirrors(elements: [Element], nodes: [Node]) -> Bool {
  elements.size == nodes.size + 1 and every index, element in elements {
    is_placed(element.place, nodes, index)
      and has_fields(element.fields, attributes_of(nodes, index), children_of(nodes, index))
  }
}

// In these, `index` is an element's, which is one more than its node's.
spec fn is_placed(place: Place, nodes: [Node], index: Int) -> Bool {
  node = nodes.get(index - 1) else return place == document_place
  place.name == node.name and match node.parent {
    some(parent) => parent < index - 1 and place.parent == nodes[parent].name
    none => place.parent == ""
  }
}

spec fn attributes_of(nodes: [Node], index: Int) -> [Attribute] {
  if nodes.get(index - 1) is some(node) { node.attributes } else { [] }
}

spec fn children_of(nodes: [Node], index: Int) -> [Node] {
  nodes.filter(node => if node.parent is some(parent) { parent == index - 1 } else { index == 0 })
}

spec fn has_fields(fields: [Field], attributes: [Attribute], children: [Node]) -> Bool {
  fields.size == attributes.size + children.size
    and (every at, attribute in attributes {
      is_field(fields[at], "@".bytes + attribute.name.bytes, attribute.value)
    })
    and every at, child in children {
      is_field(fields[attributes.size + at], child.name.bytes, child.text)
    }
}

spec fn is_field(field: Field, name: [u8], raw_value: Str) -> Bool {
  opaque
  field.name.bytes == name
    and field.value == raw_value.trim()
    and kind_of(field.value) returns _
    and field.kind == kind_of(field.value)
}

fn Document.of(tree: Tree) -> Document {
  claim mirrors(result.elements, tree.nodes) and result.prefixes == tree.prefixes

  var document = Document {
    elements: [Element { place: document_place, fields: [] }],
    prefixes: tree.prefixes,
    positions: [none],
  }

  var siblings = Map<(Size, Str), Int>()
  for at, node in tree.nodes {
    invariant mirrors(document.elements, tree.nodes[..at])

    parent: Size = if node.parent is some(index) { index + 1 } else { 0 }
    edit ordinal = siblings.get_or_insert((parent, node.name[..]), 0)
    ordinal += 1
    document.add(node, Position { parent, ordinal })
  }

  document
}

fn Document.add(edit self, node: Node, position: Position) {
  claim is_added(old @elements, @elements, node, position.parent)

  edit parent = @elements[position.parent]
  parent.fields.push(Field(node.name, node.text))
  place = parent.place.child(node.name)

  fields = node.attributes.map(attribute => Field("@{attribute.name}", attribute.value))
  @elements.push(Element { place, fields })
  @positions.push(position)
}

spec fn is_added(was: [Element], now: [Element], node: Node, parent: Int) -> Bool {
  0 <= parent < was.size
    and now.size == was.size + 1
    and (every index, element in was { index == parent or now[index] == element })
    and now[parent].place == was[parent].place
    and now[parent].fields.last() is some(field)
    and now[parent].fields == was[parent].fields + [field]
    and is_field(field, node.name.bytes, node.text)
    and now[was.size].place == Place { parent: was[parent].place.name, name: node.name }
    and has_fields(now[was.size].fields, node.attributes, [])
}

pub fn Document.parent_of(self, index: Size) -> Size? { @positions[index]?.parent }

// Returns an XPath such as /order/item[2]. A first child of its name goes without [1].
pub fn Document.path(self, index: Size, spell: fn(Str) -> Text) -> Text {
  var steps = List<Text>(), at = index
  while @positions[at] is some(position) {
    name = spell(@elements[at].place.name)
    steps.push(if position.ordinal == 1 { name } else { "{name}[{position.ordinal}]" })
    at = position.parent
  }

  "/" + steps.reversed().join("/")
}
