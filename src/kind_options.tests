import ./elements { document_place }
import ./helpers { counts_of }

test "each of the seven kinds can be set, and a repeat counts once" {
  word = each("boolean", "integer", "decimal", "date", "time", "datetime", "text")
  options =
    KindOptions.parse(["a={word}", "@a=text", "a={word}"], CodeOptions { forced: Set.of(["b"]) })
  expect options.forced.map((name, kind) => "{name}={kind.name}") == ["a={word}", "@a=text"]
}

test "a value that isn't NAME=KIND is named" {
  value = each("", "a", "text", "a=", "=text", "a=empty", "a=Text", "a= text", "a=b=text")
  message = "--kind {value} isn't NAME=KIND, where KIND is "
    + "boolean, integer, decimal, date, time, datetime or text"
  expect KindOptions.parse(["b=text", value], CodeOptions {}) fails BadKindOption { message }
}

test "a name can't have two kinds, or a kind and a list" {
  expect KindOptions.parse(
    ["a=integer", "b=text", "a=decimal"],
    CodeOptions {},
  ) fails BadKindOption { message: "--kind a=decimal conflicts with --kind a=integer" }

  expect KindOptions.parse(["a=text", "@a=text"], CodeOptions {
    forced: Set.of(["@a"]),
  }) fails BadKindOption { message: "--kind @a=text conflicts with --code @a" }
}

test "a name matches in any namespace, and an attribute's begins with @" {
  options = KindOptions.parse(["a=text", "@b=date"], CodeOptions {})
  expect options.kind_for(each("a", `{urn:p}a`)) == :text
  expect options.kind_for(each("@b", `@{urn:p}b`)) == :date
  expect options.kind_for(each("@a", "b", "A", "aa", `{a}b`)) is none
}

test "a name matches a field in any block, even the root or one that's always empty" {
  counts = counts_of([`<r xmlns:p="urn:p"><b k=""><p:a>1</p:a></b></r>`])
  values: List<Text> = ["r=text", "p:a=date", "a=text", "k=time", "@k=text", "@a=text"]
  expect KindOptions.parse(values, CodeOptions {}).unmatched(counts)
    == ["p:a=date", "k=time", "@a=text"]
}

// The kinds that would take a sample with this value.
fn fitting_kinds(value: Str) -> List<Kind> {
  counts = counts_of(["<r><a>{value}</a><b>other</b></r>"])
  Kind.all.filter(
    kind => kind != :empty
      and KindOptions { forced: Map.of_pairs([("a", kind)]) }.misfits(counts).is_empty()
  )
}

test fitting_kinds {
  ""                 => [:boolean, :integer, :decimal, :date, :time, :datetime, :text]
  "true"             => [:boolean, :text]
  "1"                => [:integer, :decimal, :text]
  "1.5"              => [:decimal, :text]
  "2026-12-31"       => [:date, :text]
  "09:30"            => [:time, :text]
  "2026-12-31T09:30" => [:datetime, :text]
  "n/a"              => [:text]
}

test "each block's misfits are found, in order" {
  counts = counts_of(["<r><b><a>x</a></b><a>x</a><a>1</a><a>1.5</a></r>"])
  place = document_place.child("r")
  expect KindOptions.parse(["a=integer"], CodeOptions {}).misfits(counts) == [
    Misfit { place, name: "a", found: :decimal, forced: :integer },
    Misfit { place, name: "a", found: :text, forced: :integer },
    Misfit { place: place.child("b"), name: "a", found: :text, forced: :integer },
  ]
}
