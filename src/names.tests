const names: List<Text> = [
  `{urn:a}root`,
  `{urn:b}x`,
  `{urn:c}x`,
  `{urn:d}x`,
  "plain",
  "@id",
  `@{urn:a}id`,
  `@{http://www.w3.org/XML/1998/namespace}lang`,
]

fn chosen() -> Namespaces {
  Namespaces.choose(names[0], names, [
    Prefix { name: "q", uri: "urn:b" },
    Prefix { name: "p", uri: "urn:b" },
    Prefix { name: "p", uri: "urn:c" },
    Prefix { name: "a", uri: "urn:a" },
    Prefix { name: "unused", uri: "urn:e" },
  ])
}

test "the samples' prefixes are used where they're free" {
  expect names.map(name => chosen().spell(name))
    == ["root", "p:x", "ns1:x", "ns2:x", `{}plain`, "@id", "@a:id", "@xml:lang"]
}

test "a spelled name reads back" {
  for name in names { expect chosen().resolve(chosen().spell(name)) == name }
}

test "a namespace that the schema doesn't know is written out" {
  expect chosen().spell(`{urn:e}x`) == `{urn:e}x`
}

test "a malformed name or an undeclared prefix is refused" {
  expect chosen().resolve(each("", "@", "z:x", "p:", "a/b", "p:x:y", "x?")) is none
}
