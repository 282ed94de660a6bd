import codec

fn text_of(contents: [u8]) -> Text { Xml.parse(contents).nodes[0].text }

test "elements come in document order, with their parents, attributes and own text" {
  expect Xml.parse(`<a id="1">x<b><c/></b>y<!-- no --><d>&lt;<![CDATA[&]]></d>z</a>`).nodes == [
    Node {
      parent: none,
      name: "a",
      attributes: [Attribute { name: "id", value: "1" }],
      text: "xyz",
    },
    Node { parent: 0, name: "b", attributes: [], text: "" },
    Node { parent: 1, name: "c", attributes: [], text: "" },
    Node { parent: 0, name: "d", attributes: [], text: "<&" },
  ]
}

test "names have their namespaces, and the prefixes are kept" {
  tree = Xml.parse(`<a xmlns="urn:a" xmlns:p="urn:b" p:k="" k=""/>`)
  expect tree.nodes[0].name == `{urn:a}a`
  expect tree.nodes[0].attributes.map(attribute => attribute.name) == [`{urn:b}k`, "k"]
  expect tree.prefixes == [Prefix { name: "p", uri: "urn:b" }]
}

test "the declared encoding is used" {
  latin = concat([`<?xml version="1.0" encoding="ISO-8859-1"?><a>`, [0xa3], "</a>"])
  japanese = concat([`<?xml version="1.0" encoding="Shift_JIS"?><a>`, [0x93, 0xfa], "</a>"])
  expect text_of(latin) == "£" and text_of(japanese) == "日"
}

test "a file that declares utf8, with no hyphen, may have accents" {
  expect text_of("<?xml version='1.0' encoding='utf8'?><a>é</a>") == "é"
}

// Each row has an encoding, some text, and its bytes in hex.
const encodings: List<(Text, Text, Text)> = [
  ("UTF-8", "é日", "c3a9e697a5"),
  ("utf8", "é日", "c3a9e697a5"),
  ("UTF8", "é日", "c3a9e697a5"),
  ("cp65001", "é日", "c3a9e697a5"),
  ("ISO-8859-1", "é", "e9"),
  ("latin1", "é", "e9"),
  ("ISO-8859-15", "€", "a4"),
  ("windows-1252", "€", "80"),
  ("KOI8-R", "я", "d1"),
  ("Shift_JIS", "日", "93fa"),
  ("EUC-JP", "日", "c6fc"),
  ("ISO-2022-JP", "日", "1b2442467c1b2842"),
  ("GB18030", "日", "c8d5"),
  ("Big5", "日", "a4e9"),
]

test "text is read in any encoding, however that's declared" {
  (encoding, text, hex) = each(encodings)
  declaration = each(
    "<?xml version='1.0' encoding='{encoding}'?>",
    "<?xml version=\"1.0\"\r\n\tencoding = \"{encoding}\" standalone=\"yes\" ?>\n",
    "\u{feff}<?xml version='1.0' encoding='{encoding}'?>",
  )

  encoded = codec.from_hex(hex) else panic("it's hex")
  expect text_of(concat([declaration, "<a>", encoded, "</a>"])) == text
}

test "bytes that aren't in the declared encoding are refused" {
  encoding = each("UTF-8", "utf8", "US-ASCII", "windows-1252", "Shift_JIS", "ISO-2022-JP")
  contents = concat(["<?xml version='1.0' encoding='{encoding}'?><a>", [0x81], "</a>"])
  expect Xml.parse(contents) fails NotXml { .. }
}

test "a broken file is refused, with the place of the mistake" {
  expect Xml.parse("<a>\n<b></a>") fails NotXml { reason: "mismatched tag: line 2, column 5" }
  expect Xml.parse(each("", "<a/><a/>", `<?xml version="1.0" encoding="nope"?><a/>`)) fails NotXml {
    ..,
  }
}

test "an entity can't read a file" {
  expect Xml.parse(`<!DOCTYPE a [<!ENTITY e SYSTEM "other.xml">]><a>&e;</a>`) fails NotXml { .. }
}

test "entities that expand to gigabytes are refused" {
  var entities = `<!ENTITY e0 "laugh">`
  for level in 1..=9 {
    expansion = "&e{level - 1};".repeat(10)
    entities.add("<!ENTITY e{level} '{expansion}'>")
  }

  expect Xml.parse("<!DOCTYPE a [{entities}]><a>&e9;</a>") fails NotXml { .. }
}
