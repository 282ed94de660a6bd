import ./helpers { counts_of }
import ./infer { infer }
import ./reader { read_schema }

fn written(samples: [Str], namespaces: Namespaces = Namespaces {}) -> Text {
  schema = infer(counts_of(samples))
  text = write(schema, namespaces, (_, name) => if name == "z" { "a remark" } else { "" })
  text.trim_prefix(legend).trim()
}

test "marks, kinds, groups and comments" {
  expect written([
    `<r id=""><z>1</z><b><c/></b><a/><a/><y/><y/></r>`,
    `<r><z>x</z><a/><b><c/></b></r>`,
  ]) == """
    document
      r

    /r
      @id?         empty
      z            integer | text  # a remark
      any order \{
        a+
        b
      }
      y*

    r/b
      c
    """
}

test "an element that nests in itself needs just one more block" {
  expect written(["<s><s><s><s><s/></s></s></s></s>"]) == "document\n  s\n\n/s\n  s\n\ns/s\n  s?"
}

test "namespaces are declared at the top" {
  namespaces = Namespaces { default_uri: "urn:a", prefixes: Map.of_pairs([("urn:b#", "b")]) }
  expect written([`<r xmlns="urn:a"><x xmlns="urn:b#"/></r>`], namespaces) == """
    namespace "urn:a"
    namespace b "urn:b#"

    document
      r

    /r
      b:x
    """
}

test "any code is written safely, and read back whole" (middle: Text, may_be_empty: Bool) {
  odd = [`"`, `\`, "#", " | ", "\n", "\r", "\u{7f}", "\u{9b}", "\u{2028}", "\u{202e}", "\u{e0041}"]
  codes = Set.of(odd.map(piece => "<{piece}{middle}{piece}>"))
  kinds: List<Kind> = if may_be_empty { [:empty] } else { [] }
  slot = Slot { is_required: true, may_repeat: false, kinds, codes, step: 0 }
  rule = Rule { slots: Map.of_pairs([("r", slot)]) }
  schema = Schema { rules: Map.of_pairs([(document_place, rule)]) }

  text = write(schema, Namespaces {}, (_, _) => `a "remark`)
  expect text.char_list().all(char => char == '\n' or not char.is_unsafe_to_print())
  expect read_schema(text).schema == schema
}
