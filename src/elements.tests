import random

test "an element's fields are its attributes and then its children" {
  expect Document.parse(`<a id=" 7 "><b>x</b><b> </b></a>`).elements == [
    Element { place: document_place, fields: [Field { name: "a", value: "", kind: :empty }] },
    Element {
      place: Place { parent: "", name: "a" },
      fields: [
        Field { name: "@id", value: "7", kind: :integer },
        Field { name: "b", value: "x", kind: :text },
        Field { name: "b", value: "", kind: :empty },
      ],
    },
    Element { place: Place { parent: "a", name: "b" }, fields: [] },
    Element { place: Place { parent: "a", name: "b" }, fields: [] },
  ]
}

test "a path counts the siblings of the same name" {
  document = Document.parse("<a><b><c/></b><d/><b><c/><c/></b></a>")
  paths = List.filled_by(8, index => document.path(index, name => name))
  expect paths == ["/", "/a", "/a/b", "/a/b/c", "/a/d", "/a/b[2]", "/a/b[2]/c", "/a/b[2]/c[2]"]
}

// Each row has what's written in a file, and what that stands for.
table Name | xml: Str | meant: Str {
  a        | "a"      | "a"
  b        | "b"      | "b"
  prefixed | "p:a"    | `{urn:p}a`
  accented | "é.1"    | "é.1"
}

table Piece   | xml: Str           | meant: Str {
  nothing     | ""                 | ""
  space       | " \r\n"            | " \n"
  entities    | "&lt;&#233;"       | "<é"
  cdata       | "<![CDATA[<b>&]]>" | "<b>&"
  comment     | "<!-- <b/> -->"    | ""
  instruction | "<?b x?>"          | ""
}

// A file that's being made up, and all that parsing it should give.
data Drawn { rng: random.Rng, xml: Text, elements: List<Element>, paths: List<Text> }

fn expected_field(name: Str, text: Str) -> Field {
  Field { name, value: text.trim(), kind: kind_of(text.trim()) }
}

// Most values have their offset in the file, so that one can't be mistaken for another.
fn Drawn.add_text(edit self) -> Text {
  var meant = ""
  for _ in 0..@rng.below(3) {
    piece = Piece.all[@rng.below(Piece.all.size)]
    offset = if @rng.below(4) == 0 { "" } else { "{@xml.size}" }
    @xml.add("{piece.xml}{offset}")
    meant.add("{piece.meant}{offset}")
  }

  meant
}

fn Drawn.add_child(edit self, parent: Size, depth: Int) {
  tag = Name.all[@rng.below(Name.all.size)]
  index = @elements.size
  twins = @elements[parent].fields.count(field => field.name == tag.meant)
  step = if twins == 0 { "{tag.meant}" } else { "{tag.meant}[{twins + 1}]" }
  @paths.push("{@paths[parent].trim_suffix("/")}/{step}")
  place = Place { parent: @elements[parent].place.name, name: tag.meant }
  @elements.push(Element { place, fields: [] })

  @xml.add("<{tag.xml} xmlns:p='urn:p'")
  for attribute in Name.all {
    if @rng.below(3) > 0 { continue }
    @elements[index].fields.push(expected_field("@{attribute.meant}", "{@xml.size}"))
    @xml.add(" {attribute.xml}=' {@xml.size}'")
  }

  @xml.add(">")
  var text = @add_text()
  for _ in 0..@rng.below(5 - depth) {
    @add_child(index, depth + 1)
    text.add(@add_text())
  }

  @xml.add("</{tag.xml}>")
  @elements[parent].fields.push(expected_field(tag.meant, text))
}

test "every attribute, child and text goes to the element that it was written in" (seed: u64) {
  top = Element { place: document_place, fields: [] }
  var drawn = Drawn { rng: random.new(seed), xml: "", elements: [top], paths: ["/"] }
  drawn.add_child(0, 0)

  document = Document.parse(drawn.xml)
  expect document.elements == drawn.elements
  for index, path in drawn.paths { expect document.path(index, name => name) == path }
}
