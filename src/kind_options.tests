test "each of the seven kinds can be set, and a repeat counts once" {
  word = each("boolean", "integer", "decimal", "date", "time", "datetime", "text")
  options = KindOptions.parse(["a={word}", "@a=text", "a={word}"], forced: ["b"])
  expect options.by_name.map((name, kind) => "{name}={kind.name}") == ["a={word}", "@a=text"]
}

test "a value that isn't NAME=KIND is named" {
  value = each("", "a", "text", "a=", "=text", "a=empty", "a=Text", "a= text", "a=b=text")
  message = "--kind {value} isn't NAME=KIND, where KIND is "
    + "boolean, integer, decimal, date, time, datetime or text"
  expect KindOptions.parse(["b=text", value], forced: []) fails BadKindOption { message }
}

test "a name can't have two kinds, or a kind and a list" {
  expect KindOptions.parse(["a=integer", "b=text", "a=decimal"], forced: []) fails BadKindOption {
    message: "--kind a=decimal conflicts with --kind a=integer",
  }

  expect KindOptions.parse(["a=text", "@a=text"], forced: ["@a"]) fails BadKindOption {
    message: "--kind @a=text conflicts with --code @a",
  }
}

test "a name matches in any namespace, and an attribute's begins with @" {
  options = KindOptions.parse(["a=text", "@b=date"], forced: [])
  expect options.kind_for(each("a", `{urn:p}a`)) == :text
  expect options.kind_for(each("@b", `@{urn:p}b`)) == :date
  expect options.kind_for(each("@a", "b", "A", "aa", `{a}b`)) is none
}
