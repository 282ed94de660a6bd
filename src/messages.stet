// Words what the commands found.
import ./check { Finding }
import ./elements { Document, Place }
import ./examples { excerpt }
import ./facts { Shape }
import ./kind_options { Misfit }
import ./kinds { Kind, kind_of }
import ./names { Namespaces, bare_name }
import ./rare { rarities }
import ./rarity { Percent, Rarity, is_rare }
import ./schema { Schema, Slot }
import ./survey { Learned, Survey }
import ./writer { choice_list, heading, quote_whole }

const most_codes_shown = 10

pub fn share_of_files(part: Int, whole: Int) -> Text {
  "{part.with_commas()} of {whole.with_commas()} {if whole == 1 { "file" } else { "files" }}"
}

// The two commands word a shape alike, except for what they say of a field that's there, and of a
// kind or a value that it has.
fn describe_shape(
  shape: Shape,
  names: Namespaces,
  is_there: Str,
  describe_kind: fn(Str, Kind) -> Text,
  describe_value: fn(Str, Str) -> Text,
) -> Text {
  match shape {
    :missing(name) => "{names.spell(name)} is missing"
    :shows(:has(name)) => "{names.spell(name)} {is_there}"
    :shows(:repeats(name)) => "{names.spell(name)} is repeated"
    :shows(:precedes(first, second)) => "{names.spell(first)} comes before {names.spell(second)}"
    :shows(:holds(name, kind)) => "{names.spell(name)} is {describe_kind(name, kind)}"
    :has_value(name, value) => "{names.spell(name)} is {describe_value(name, value)}"
  }
}

pub fn describe_finding(
  finding: Finding,
  document: Document,
  schema: Schema,
  names: Namespaces,
) -> Text {
  element = document.elements[finding.element]
  what = describe_shape(
    finding.problem,
    names,
    is_there: "isn't expected",
    describe_kind: (name, kind) => {
      culprit = element.fields.first_where(field => field.name == name and field.kind == kind)
        else panic("a forbidden fact is one that the element shows")
      mismatch(culprit.value, schema.rules[element.place].slots[name])
    },
    describe_value: (name, value) => mismatch(value, schema.rules[element.place].slots[name]),
  )

  "{document.path(finding.element, name => names.spell(name))}: {what}"
}

fn mismatch(value: Str, slot: Slot) -> Text {
  found = if value.is_empty() { "empty" } else { "{kind_of(value).name} {excerpt(value)}" }
  codes: List<Text> = if slot.codes.size > most_codes_shown {
    ["one of {slot.codes.size.with_commas()} codes"]
  } else {
    slot.codes.map(code => quote_whole(code))
  }

  "{found}, not {choice_list(slot.kinds, codes)}"
}

// Returns lines that list the files which a `--kind` doesn't fit. Names are bare, as in that
// option.
pub fn misfit_report(misfits: [Misfit], survey: Survey) -> List<Text> {
  var lines = List<Text>()
  for Misfit { place, name, found, forced } in misfits {
    block = Place { parent: bare_name(place.parent), name: bare_name(place.name) }
    values = survey.examples.quoted(place, name, [found])
    lines.push(
      "{heading(block, Namespaces {})}: --kind {bare_name(name)}={forced.name} "
        + "doesn't take {found.name}, e.g. {values.join(", ")}"
    )

    for file in survey.sightings[place].showing(:holds(name, found)) {
      lines.push("  {survey.files[file]}")
    }
  }

  lines
}

// Returns the lines of the report on rare shapes.
pub fn rare_report(survey: Survey, learned: Learned, limit: Percent) -> List<Text> {
  if limit == 0 { return [] }
  if not is_rare(1, survey.files.size, limit) {
    return ["That's too few for any shape to be rare, since one file is more than {limit}%."]
  }

  found = rarities(learned.schema, survey, limit)
  if found.is_empty() { return ["No shape is rare."] }

  var lines: List<Text> = ["The schema allows these rare shapes, but they may be mistakes:"]
  for rarity in found {
    what = describe_rarity(rarity, survey, learned.namespaces)
    lines.push("")
    lines.push("{what} ({share_of_files(rarity.files.size, rarity.out_of)})")
    for file in rarity.files { lines.push("  {survey.files[file]}") }
  }

  lines
}

fn describe_rarity(rarity: Rarity, survey: Survey, names: Namespaces) -> Text {
  what = describe_shape(
    rarity.shape,
    names,
    is_there: "appears",
    describe_kind: (name, kind) => {
      if kind == :empty { return "empty" }
      "{kind.name}, e.g. {survey.examples.quoted(rarity.place, name, [kind]).join(", ")}"
    },
    describe_value: (_, code) => quote_whole(code),
  )

  "{heading(rarity.place, names)}: {what}"
}
