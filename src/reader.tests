test "a schema that was edited by hand is read" {
  file = read_schema(
    "\u{feff}namespace p \"urn:p#\"\r\n# hello\r\ndocument\r\n\tr\r\n\r\n/r # root\n"
      + " @p:k? date|empty\n any  order \{\n  a+ text # b\n  b*\n }\n c\n"
  )

  slots = file.schema.rules[document_place.child("r")].slots
  expect slots.keys() == [`@{urn:p#}k`, "a", "b", "c"]
  expect slots.values() == [
    Slot { is_required: false, may_repeat: false, kinds: [:date, :empty], step: 0 },
    Slot { is_required: true, may_repeat: true, kinds: [:text], step: 1 },
    Slot { is_required: false, may_repeat: true, kinds: [:empty], step: 1 },
    Slot { is_required: true, may_repeat: false, kinds: [:empty], step: 3 },
  ]
}

fn mistake_in(text: Str) -> (Int, Mistake)? {
  _ = read_schema(text) catch e { return (e.line_number, e.mistake) }
  none
}

test mistake_in {
  ""                                         => (1, :no_document)
  "/r\n  a"                                  => (2, :no_document)
  "namespace urn:a"                          => (1, :bad_namespace)
  "namespace \"a"                            => (1, :bad_namespace)
  "namespace \"a\"\nnamespace \"b\""         => (2, :repeated_namespace)
  "namespace p \"a\"\nnamespace p \"b\""     => (2, :repeated_namespace)
  "document\nnamespace \"a\""                => (2, :late_namespace)
  "<order/>"                                 => (1, :bad_name)
  "order"                                    => (1, :bad_heading)
  "document\ndocument"                       => (2, :repeated_block)
  "  a"                                      => (1, :outside_block)
  "document\n  p:a"                          => (2, :bad_name)
  "document\n  a\n  a?"                      => (3, :repeated_name)
  "document\n  a number"                     => (2, :bad_kind)
  "document\n  a date time"                  => (2, :bad_kind)
  "document\n  any order \{\n  a"            => (3, :unclosed_group)
  "document\n  any order \{\n/a"             => (3, :unclosed_group)
  "document\n  any order \{\n  any order \{" => (3, :unclosed_group)
  "document\n  }"                            => (2, :unopened_group)
}

test "damaged text is read or refused, and never panics" (position: u16, patch: Text) {
  letters = "namespace p \"u\"\ndocument\n r\n/r\n @p:k? date | empty\n any order \{\n a+\n }\n"
  at = Int(position) % letters.size
  _ = mistake_in(letters[..at] + patch + letters[at + 1..])
}
