// Words what the commands found.
import ./check { Finding }
import ./elements { Document }
import ./examples { excerpt }
import ./names { Namespaces }
import ./rare { Percent, Rarity, is_rare, rarities }
import ./schema { Schema }
import ./survey { Learned, Survey }
import ./writer { choice_list, heading }

pub fn share_of_files(part: Int, whole: Int) -> Text {
  "{part.with_commas()} of {whole.with_commas()} {if whole == 1 { "file" } else { "files" }}"
}

pub fn describe_finding(
  finding: Finding,
  document: Document,
  schema: Schema,
  names: Namespaces,
) -> Text {
  element = document.elements[finding.element]
  what = match finding.problem {
    :missing(name) => "{names.spell(name)} is missing"
    :forbidden(:has(name)) => "{names.spell(name)} isn't expected"
    :forbidden(:repeats(name)) => "{names.spell(name)} is repeated"
    :forbidden(:precedes(first, second)) =>
      "{names.spell(first)} comes before {names.spell(second)}"
    :forbidden(:holds(name, kind)) => {
      culprit = element.fields.first_where(field => field.name == name and field.kind == kind)
        else panic("a forbidden fact is one that the element shows")
      found = if kind == :empty { "empty" } else { "{kind.name} {excerpt(culprit.value)}" }
      listed = schema.rules[element.place].slots[name].kinds
      "{names.spell(name)} is {found}, not {choice_list(listed, [])}"
    }
  }

  "{document.path(finding.element, name => names.spell(name))}: {what}"
}

// Returns the lines of the report on rare shapes.
pub fn rare_report(survey: Survey, learned: Learned, limit: Percent) -> List<Text> {
  if limit == 0 { return [] }
  if not is_rare(1, survey.files.size, limit) {
    return ["That's too few for any shape to be rare, since one file is more than {limit}%."]
  }

  found = rarities(learned.schema, survey, limit)
  if found.is_empty() { return ["No shape is rare."] }

  var lines: List<Text> = ["The schema allows these rare shapes, but they may be mistakes:"]
  for rarity in found {
    what = describe_rarity(rarity, survey, learned.namespaces)
    lines.push("")
    lines.push("{what} ({share_of_files(rarity.files.size, rarity.out_of)})")
    for file in rarity.files { lines.push("  {survey.files[file]}") }
  }

  lines
}

fn describe_rarity(rarity: Rarity, survey: Survey, names: Namespaces) -> Text {
  what = match rarity.shape {
    :missing(name) => "{names.spell(name)} is missing"
    :forbidden(:has(name)) => "{names.spell(name)} appears"
    :forbidden(:repeats(name)) => "{names.spell(name)} is repeated"
    :forbidden(:precedes(first, second)) =>
      "{names.spell(first)} comes before {names.spell(second)}"
    :forbidden(:holds(name, :empty)) => "{names.spell(name)} is empty"
    :forbidden(:holds(name, kind)) => {
      values = survey.examples.quoted(rarity.place, name, [kind])
      "{names.spell(name)} is {kind.name}, e.g. {values.join(", ")}"
    }
  }

  "{heading(rarity.place, names)}: {what}"
}
