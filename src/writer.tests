import ./counts { Counts }
import ./elements { Document }
import ./infer { infer }

fn written(samples: [Str], namespaces: Namespaces = Namespaces {}) -> Text {
  var counts = Counts()
  for xml in samples { counts.add_all(Counts.of(Document.parse(xml).elements)) }
  text = write(infer(counts), namespaces, (_, name) => if name == "z" { "a remark" } else { "" })
  text.trim_prefix(legend).trim()
}

test "marks, kinds, groups and comments" {
  expect written([
    `<r id=""><z>1</z><b><c/></b><a/><a/><y/><y/></r>`,
    `<r><z>x</z><a/><b><c/></b></r>`,
  ]) == """
    document
      r

    /r
      @id?         empty
      z            integer | text  # a remark
      any order \{
        a+
        b
      }
      y*

    r/b
      c
    """
}

test "an element that nests in itself needs just one more block" {
  expect written(["<s><s><s><s><s/></s></s></s></s>"]) == "document\n  s\n\n/s\n  s\n\ns/s\n  s?"
}

test "namespaces are declared at the top" {
  namespaces = Namespaces { default_uri: "urn:a", prefixes: Map.of_pairs([("urn:b#", "b")]) }
  expect written([`<r xmlns="urn:a"><x xmlns="urn:b#"/></r>`], namespaces) == """
    namespace "urn:a"
    namespace b "urn:b#"

    document
      r

    /r
      b:x
    """
}
