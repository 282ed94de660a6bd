// Finds where a document breaks a schema.
import ./elements { Document, Element, Field, Place }
import ./facts { Fact, facts_of, shows }
import ./schema { Rule, Schema }

pub type Problem = forbidden(Fact) | missing(name: Text)

// `element` is an index into the document's elements.
pub data Finding { element: Size, problem: Problem }

// A schema, and the names that each of its rules requires. With those at hand, an element's check
// doesn't have to go through all of a rule's optional fields.
pub type Checker { pub readonly schema: Schema, required: Map<Place, List<Text>> }
  claim every place, rule in @schema.rules {
    @required.get(place) is some(names) and are_required(names, rule)
  }

spec fn are_required(names: [Text], rule: Rule) -> Bool {
  every name: Text {
    names.has(name) == (rule.slots.get(name) is some(slot) and slot.is_required)
  }
}

pub fn Checker.new(schema: Schema) -> Checker {
  claim identical(result.schema, schema)

  var required = Map<Place, List<Text>>()
  for next, its_rule in schema.rules {
    invariant every place, rule in schema.rules {
      _rest.has(place) or (required.get(place) is some(names) and are_required(names, rule))
    }

    required[next] = required_names(its_rule)
  }

  Checker { schema, required }
}

fn required_names(rule: Rule) -> List<Text> {
  claim are_required(result, rule)

  rule.slots.keys().filter(name => rule.slots[name].is_required)
}

// Only `has` is held against a field that has no slot, so that it's reported once.
fn forbids(rule: Rule, fact: Fact) -> Bool {
  match fact {
    :has(name) => not rule.slots.has(name)
    :repeats(name) => rule.slots.get(name) is some(slot) and not slot.may_repeat
    :holds(name, kind) => rule.slots.get(name) is some(slot) and not slot.takes(kind)
    :precedes(first, second) => rule.slots.get(first) is some(earlier)
      and rule.slots.get(second) is some(later)
      and earlier.step > later.step
  }
}

fn breaches(rule: Rule, required: [Text], fields: [Field]) -> List<Problem> {
  proved require are_required(required, rule)
  claim result.is_empty() == rule.allows(fields)

  shown = facts_of(fields)
  forbidden = shown.keys().filter(fact => forbids(rule, fact))
  missing = required.filter(name => not shown.has(:has(name)))

  proof allowed_by_facts(rule, fields)

  forbidden.map(fact => Problem.forbidden(fact)) + missing.map(name => Problem.missing(name))
}

proof fn allowed_by_facts(rule: Rule, fields: [Field]) {
  spec none_forbidden = every fact: Fact { not (shows(fields, fact) and forbids(rule, fact)) }
  spec none_missing = every name, slot in rule.slots {
    not slot.is_required or shows(fields, :has(name))
  }

  claim rule.allows(fields) == (none_forbidden and none_missing)

  if none_forbidden {
    prove every field in fields {
      not forbids(rule, :has(field.name)) and not forbids(rule, :holds(field.name, field.kind))
    }

    prove every name, slot in rule.slots { slot.may_repeat or not shows(fields, :repeats(name)) }
    prove every i in 1..fields.size {
      not (shows(fields, :precedes(fields[i - 1].name, fields[i].name))
        and forbids(rule, :precedes(fields[i - 1].name, fields[i].name)))
    }
  }
}

fn Checker.problems_of(self, element: Element) -> List<Problem> {
  claim result.is_empty() == @schema.allows(element)

  rule = @schema.rules.get(element.place) else return breaches(Rule {}, [], element.fields)
  breaches(rule, @required[element.place], element.fields)
}

// An unexpected element is one finding, and what's inside it isn't looked at.
pub fn Checker.findings(self, document: Document) -> List<Finding> {
  claim result.is_empty() == every element in document.elements { @schema.allows(element) }

  var found = List<Finding>(), skipped = Set<Size>(), unexpected = Set<(Size, Text)>()
  for index, element in document.elements {
    invariant found.is_empty() == every done in document.elements[..index] { @schema.allows(done) }
    invariant if found.is_empty() { skipped.is_empty() and unexpected.is_empty() }

    if document.parent_of(index) is some(parent)
        and (skipped.has(parent) or unexpected.has((parent, element.place.name))) {
      skipped.add(index)
      continue
    }

    problems = @problems_of(element)
    found.append(problems.map(problem => Finding { element: index, problem }))
    for problem in problems {
      if problem is :forbidden(:has(name)) { unexpected.add((index, name)) }
    }
  }

  found
}
