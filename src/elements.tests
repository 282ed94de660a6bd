test "an element's fields are its attributes and then its children" {
  expect Document.parse(`<a id=" 7 "><b>x</b><b> </b></a>`).elements == [
    Element { place: document_place, fields: [Field { name: "a", value: "", kind: :empty }] },
    Element {
      place: Place { parent: "", name: "a" },
      fields: [
        Field { name: "@id", value: "7", kind: :integer },
        Field { name: "b", value: "x", kind: :text },
        Field { name: "b", value: "", kind: :empty },
      ],
    },
    Element { place: Place { parent: "a", name: "b" }, fields: [] },
    Element { place: Place { parent: "a", name: "b" }, fields: [] },
  ]
}

test "a path counts the siblings of the same name" {
  document = Document.parse("<a><b><c/></b><d/><b><c/><c/></b></a>")
  paths = List.filled_by(8, index => document.path(index, name => name))
  expect paths == ["/", "/a", "/a/b", "/a/b/c", "/a/d", "/a/b[2]", "/a/b[2]/c", "/a/b[2]/c[2]"]
}
