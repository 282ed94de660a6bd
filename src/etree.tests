import codec
import random

fn text_of(contents: [u8]) -> Text { Xml.parse(contents).nodes[0].text }

test "elements come in document order, with their parents, attributes and own text" {
  expect Xml.parse(`<a id="1">x<b><c/></b>y<!-- no --><d>&lt;<![CDATA[&]]></d>z</a>`).nodes == [
    Node {
      parent: none,
      name: "a",
      attributes: [Attribute { name: "id", value: "1" }],
      text: "xyz",
    },
    Node { parent: 0, name: "b", attributes: [], text: "" },
    Node { parent: 1, name: "c", attributes: [], text: "" },
    Node { parent: 0, name: "d", attributes: [], text: "<&" },
  ]
}

test "names have their namespaces, and the prefixes are kept" {
  tree = Xml.parse(`<a xmlns="urn:a" xmlns:p="urn:b" p:k="" k=""/>`)
  expect tree.nodes[0].name == `{urn:a}a`
  expect tree.nodes[0].attributes.map(attribute => attribute.name) == [`{urn:b}k`, "k"]
  expect tree.prefixes == [Prefix { name: "p", uri: "urn:b" }]
}

test "the declared encoding is used" {
  latin = concat([`<?xml version="1.0" encoding="ISO-8859-1"?><a>`, [0xa3], "</a>"])
  japanese = concat([`<?xml version="1.0" encoding="Shift_JIS"?><a>`, [0x93, 0xfa], "</a>"])
  expect text_of(latin) == "£" and text_of(japanese) == "日"
}

test "a file that declares utf8, with no hyphen, may have accents" {
  expect text_of("<?xml version='1.0' encoding='utf8'?><a>é</a>") == "é"
}

// Each row has an encoding, some text, and its bytes in hex.
const encodings: List<(Text, Text, Text)> = [
  ("UTF-8", "é日", "c3a9e697a5"),
  ("utf8", "é日", "c3a9e697a5"),
  ("UTF8", "é日", "c3a9e697a5"),
  ("cp65001", "é日", "c3a9e697a5"),
  ("ISO-8859-1", "é", "e9"),
  ("latin1", "é", "e9"),
  ("ISO-8859-15", "€", "a4"),
  ("windows-1252", "€", "80"),
  ("KOI8-R", "я", "d1"),
  ("Shift_JIS", "日", "93fa"),
  ("EUC-JP", "日", "c6fc"),
  ("ISO-2022-JP", "日", "1b2442467c1b2842"),
  ("GB18030", "日", "c8d5"),
  ("Big5", "日", "a4e9"),
]

test "text is read in any encoding, however that's declared" {
  (encoding, text, hex) = each(encodings)
  declaration = each(
    "<?xml version='1.0' encoding='{encoding}'?>",
    "<?xml version=\"1.0\"\r\n\tencoding = \"{encoding}\" standalone=\"yes\" ?>\n",
  )

  encoded = codec.from_hex(hex) else panic("it's hex")
  expect text_of(concat([declaration, "<a>", encoded, "</a>"])) == text
}

test "after a byte order mark, a file is UTF-8 or is refused, whatever it declares" {
  encoding = each(encodings.map(row => row.0) + ["US-ASCII", "UTF-16", "nope"])
  doctype = each("", "<!DOCTYPE a SYSTEM 'a.dtd' [<!ENTITY é 'é'>]>")
  start = "\u{feff}<?xml version='1.0' encoding='{encoding}'?>{doctype}<a>"
  expect text_of("{start}é日</a>") == "é日"
  for bad in ["e9", "80", "93fa", "c3", "c0a9", "eda080"] {
    contents = concat([start, codec.from_hex(bad) else panic("it's hex"), "</a>"])
    expect Xml.parse(contents) fails NotXml { .. }
  }
}

test "nothing but the XML declaration declares an encoding" {
  (encoding, _, _) = each(encodings)
  declaration = each("", "<?xml version='1.0'?>")
  for opening in [
    "<?xml-model", "<?xmlx", "<?xml.", "<?xml_", "<?xml1", "<?xmlé", "<?x", "<?x <?xml",
  ] {
    expect text_of("{declaration}{opening} version='1.0' encoding='{encoding}'?><a>é</a>") == "é"
  }

  expect text_of("{declaration}<!--<?xml version='1.0' encoding='{encoding}'?>--><a>é</a>") == "é"
  expect text_of("{declaration}<xml encoding='{encoding}'>é</xml>") == "é"
}

test "bytes that aren't in the declared encoding are refused" {
  encoding = each("UTF-8", "utf8", "US-ASCII", "windows-1252", "Shift_JIS", "ISO-2022-JP")
  contents = concat(["<?xml version='1.0' encoding='{encoding}'?><a>", [0x81], "</a>"])
  expect Xml.parse(contents) fails NotXml { .. }
}

test "a broken file is refused, with the place of the mistake" {
  expect Xml.parse("<a>\n<b></a>") fails NotXml { reason: "mismatched tag: line 2, column 5" }
  expect Xml.parse(each("", "<a/><a/>", `<?xml version="1.0" encoding="nope"?><a/>`)) fails NotXml {
    ..,
  }
}

test "an entity can't read a file" {
  expect Xml.parse(`<!DOCTYPE a [<!ENTITY e SYSTEM "other.xml">]><a>&e;</a>`) fails NotXml { .. }
}

test "entities that expand to gigabytes are refused" {
  var entities = `<!ENTITY e0 "laugh">`
  for level in 1..=9 {
    expansion = "&e{level - 1};".repeat(10)
    entities.add("<!ENTITY e{level} '{expansion}'>")
  }

  expect Xml.parse("<!DOCTYPE a [{entities}]><a>&e9;</a>") fails NotXml { .. }
}

// A way to write part of a value. `unknown` is the entity that nobody could expand, if there is
// one.
table Spelling | xml: Str     | meant: Str | unknown: Str {
  plain        | "x;"         | "x;"       | ""
  predefined   | "&lt;"       | "<"        | ""
  escaped      | "&amp;uuml;" | "&uuml;"   | ""
  declared     | "&k;"        | "é"        | ""
  undeclared   | "&uuml;"     | ""         | "uuml"
  parameter    | "&p;"        | ""         | "p"
  too_late     | "&late;"     | ""         | "late"
}

// Everywhere that a value can be. In each row, % stands for it.
table Spot   | declaration: Str             | content: Str {
  text       | ""                           | "<v>%</v>"
  attribute  | ""                           | `<v a=">'" c="%"/>`
  by_default | `<!ATTLIST v c CDATA "%">`   | "<v/>"
  namespace  | ""                           | `<v xmlns:n="%"/>`
  in_entity  | `<!ENTITY tag "<v c='%'/>">` | "&tag;"
}

fn Spot.value_in(self, tree: Tree) -> Text {
  match self {
    :text => tree.nodes[1].text
    :attribute => tree.nodes[1].attributes[1].value
    :by_default | :in_entity => tree.nodes[1].attributes[0].value
    :namespace => tree.prefixes[0].uri
  }
}

// These only look as if they used an unknown entity.
const idle_declarations = `<!ENTITY k "&#233;"><!ENTITY k "&no;"><!ENTITY unused "&no;">`
  + `<!ENTITY % p "x"><!NOTATION n SYSTEM "&no;"><!-- <!ATTLIST v c CDATA "&no;"> --><?i &no;?>`
  + `<!ATTLIST w c CDATA "&k;"><!ENTITY idle "<![CDATA[<w c='&no;'/>]]><!-- &no; -->">`

const idle_content = `<!-- <w c="&no;"/> --><![CDATA[<w c="&no;"/>]]><?i <w c="&no;"/>?>&idle;`

// Each leaves part of the DTD unread. A declaration after a parameter entity doesn't count.
const doctypes: List<(Text, Text)> = [
  (`SYSTEM "&no;.dtd"`, ""),
  (`PUBLIC "o" "o.dtd"`, `%p;<!ENTITY late "x">`),
  ("", `<!ENTITY % e SYSTEM "e.ent">%e;<!ENTITY late "&no;">`),
]

fn utf16(text: Str, is_big_endian: Bool) -> List<u8> {
  var encoded = List<u8>()
  for unit in text.to_utf16() {
    if is_big_endian { encoded.put_be16(unit) } else { encoded.put_le16(unit) }
  }

  encoded
}

test "a value is read as it's written, or refused with the entity that's unknown" (seed: u64) {
  var rng = random.new(seed)
  spot = each(Spot.all)

  // Expat converts a long tag to UTF-8 in pieces of 1,024 bytes, which may cut a name in two.
  padding = "x".repeat(if rng.below(2) == 0 { 1 } else { 1000 + rng.below(30) })
  parts = List.filled_by(1 + rng.below(2), _ => Spelling.all[rng.below(Spelling.all.size)])
  var value = padding + parts.map(part => part.xml).join(""), declarations = idle_declarations
  for level in 0..rng.below(3) {
    declarations = "<!ENTITY e{level} '{value}'>{declarations}"
    value = "&e{level};"
  }

  (external, ending) = doctypes[rng.below(doctypes.size)]
  subset = declarations + spot.declaration.replace("%", value) + ending
  xml = "<!DOCTYPE o {external} [{subset}]><o>{idle_content}{spot.content.replace("%", value)}</o>"
  contents = match rng.below(4) {
    0 => concat([xml])
    1 => concat(["<?xml version='1.0' encoding='ISO-8859-1'?>", xml])
    2 => utf16("\u{feff}{xml}", rng.below(2) == 0)
    else => utf16(xml, rng.below(2) == 0)
  }

  culprit = parts.first_where(part => not part.unknown.is_empty())
  tree = Xml.parse(contents) catch e {
    expect culprit is some(part) and e.reason.starts_with("undefined entity &{part.unknown};")
    return
  }

  expect culprit is none
  expect spot.value_in(tree) == padding + parts.map(part => part.meant).join("")
}

test "a default is refused if its entity is only declared later, or in a part that isn't read" {
  subset = each(
    `<!ATTLIST o c CDATA "&k;"><!ENTITY k "x">`,
    `<!ENTITY % e SYSTEM "e.ent">%e;<!ATTLIST o c CDATA "&k;">`,
  )

  expect Xml.parse("<!DOCTYPE o SYSTEM 'o.dtd' [{subset}]><o/>") fails NotXml { .. }
}

test "an entity that Expat refuses in an attribute is named too" {
  xml = each(
    `<!DOCTYPE o [<!ATTLIST o c CDATA "&k;"><!ENTITY % e SYSTEM "e.ent">%e;]><o/>`,
    `<?xml version="1.0" standalone="yes"?><!DOCTYPE o SYSTEM "o.dtd"><o c="&lt;&k;">&no;</o>`,
    `<!DOCTYPE o [<!ENTITY é "&k;">]><o c="&é;"/>`,
  )

  reason = {
    _ = Xml.parse(xml)
    ""
  } catch e {
    e.reason
  }

  expect reason.starts_with("undefined entity &k;: line 1, column ")
}

test "a long declaration that has a known entity is read, in any encoding" {
  value = "é" + "x".repeat(each(1015..1030))
  xml = "<!DOCTYPE o [<!ENTITY e '{value}&lt;'>]><o>&e;</o>"
  latin = concat([
    "<?xml version='1.0' encoding='ISO-8859-1'?>",
    xml.char_list().map(char => u8(Int(char))),
  ])
  expect text_of(each(concat([xml]), latin, utf16(xml, false))) == "{value}<"
}
