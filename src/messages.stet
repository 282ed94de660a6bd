// Words what the commands found.
import ./check { Finding }
import ./elements { Document }
import ./examples { excerpt }
import ./reader { SchemaFile }
import ./writer { kind_list }

pub fn share_of_files(part: Int, whole: Int) -> Text {
  "{part.with_commas()} of {whole.with_commas()} {if whole == 1 { "file" } else { "files" }}"
}

pub fn describe_finding(finding: Finding, document: Document, saved: SchemaFile) -> Text {
  names = saved.namespaces
  element = document.elements[finding.element]
  what = match finding.problem {
    :missing(name) => "{names.spell(name)} is missing"
    :forbidden(:has(name)) => "{names.spell(name)} isn't expected"
    :forbidden(:repeats(name)) => "{names.spell(name)} is repeated"
    :forbidden(:precedes(first, second)) =>
      "{names.spell(first)} comes before {names.spell(second)}"
    :forbidden(:holds(name, kind)) => {
      culprit = element.fields.first_where(field => field.name == name and field.kind == kind)
        else panic("a forbidden fact is one that the element shows")
      found = if kind == :empty { "empty" } else { "{kind.name} {excerpt(culprit.value)}" }
      listed = saved.schema.rules[element.place].slots[name].kinds
      "{names.spell(name)} is {found}, not {kind_list(listed)}"
    }
  }

  "{document.path(finding.element, name => names.spell(name))}: {what}"
}
