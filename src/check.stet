// Finds where a document breaks a schema.
import ./elements { Document, Element, Field }
import ./facts { Fact, facts_of, shows }
import ./schema { Rule, Schema }

pub type Problem = forbidden(Fact) | missing(name: Text)

// `element` is an index into the document's elements.
pub data Finding { element: Size, problem: Problem }

// Only `has` is held against a field that has no slot, so that it's reported once.
fn forbids(rule: Rule, fact: Fact) -> Bool {
  match fact {
    :has(name) => not rule.slots.has(name)
    :repeats(name) => rule.slots.get(name) is some(slot) and not slot.may_repeat
    :holds(name, kind) => rule.slots.get(name) is some(slot) and not slot.takes(kind)
    :precedes(first, second) => rule.slots.get(first) is some(earlier)
      and rule.slots.get(second) is some(later)
      and earlier.step > later.step
  }
}

fn breaches(rule: Rule, fields: [Field]) -> List<Problem> {
  claim result.is_empty() == rule.allows(fields)

  shown = facts_of(fields)
  forbidden = shown.keys().filter(fact => forbids(rule, fact))
  missing =
    rule.slots.keys().filter(name => rule.slots[name].is_required and not shown.has(:has(name)))

  prove missing.is_empty()
    == every name, slot in rule.slots { not slot.is_required or shows(fields, :has(name)) }
  proof allowed_by_facts(rule, fields)

  forbidden.map(fact => Problem.forbidden(fact)) + missing.map(name => Problem.missing(name))
}

proof fn allowed_by_facts(rule: Rule, fields: [Field]) {
  spec none_forbidden = every fact: Fact { not (shows(fields, fact) and forbids(rule, fact)) }
  spec none_missing = every name, slot in rule.slots {
    not slot.is_required or shows(fields, :has(name))
  }

  claim rule.allows(fields) == (none_forbidden and none_missing)

  if none_forbidden {
    prove every field in fields {
      not forbids(rule, :has(field.name)) and not forbids(rule, :holds(field.name, field.kind))
    }

    prove every name, slot in rule.slots { slot.may_repeat or not shows(fields, :repeats(name)) }
    prove every i in 1..fields.size {
      not (shows(fields, :precedes(fields[i - 1].name, fields[i].name))
        and forbids(rule, :precedes(fields[i - 1].name, fields[i].name)))
    }
  }
}

fn problems_of(schema: Schema, element: Element) -> List<Problem> {
  claim result.is_empty() == schema.allows(element)

  if schema.rules.get(element.place) is some(rule) { return breaches(rule, element.fields) }
  breaches(Rule {}, element.fields)
}

// An unexpected element is one finding, and what's inside it isn't looked at.
pub fn findings(schema: Schema, document: Document) -> List<Finding> {
  claim result.is_empty() == every element in document.elements { schema.allows(element) }

  var found = List<Finding>(), skipped = Set<Size>(), unexpected = Set<(Size, Text)>()
  for index, element in document.elements {
    invariant found.is_empty() == every done in document.elements[..index] { schema.allows(done) }
    invariant if found.is_empty() { skipped.is_empty() and unexpected.is_empty() }

    if document.parent_of(index) is some(parent)
        and (skipped.has(parent) or unexpected.has((parent, element.place.name))) {
      skipped.add(index)
      continue
    }

    problems = problems_of(schema, element)
    found.append(problems.map(problem => Finding { element: index, problem }))
    for problem in problems {
      if problem is :forbidden(:has(name)) { unexpected.add((index, name)) }
    }
  }

  found
}
