// Finds where a document breaks a schema.
import ./elements { Document, Element, Field, Place }
import ./facts { Shape, is_ordered_pair }
import ./schema { Rule, Schema, Slot }

// `element` is an index into the document's elements.
pub data Finding { element: Size, problem: Shape }

// A schema, and the names that each of its rules requires. With those at hand, an element's check
// doesn't have to go through all of a rule's optional fields.
pub type Checker { pub readonly schema: Schema, required: Map<Place, List<Text>> }
  claim every place, rule in @schema.rules {
    @required.get(place) is some(names) and are_required(names, rule)
  }

spec fn are_required(names: [Text], rule: Rule) -> Bool {
  every name: Text {
    names.has(name) == (rule.slots.get(name) is some(slot) and slot.is_required)
  }
}

pub fn Checker.new(schema: Schema) -> Checker {
  claim identical(result.schema, schema)

  var required = Map<Place, List<Text>>()
  for next, its_rule in schema.rules {
    invariant every place, rule in schema.rules {
      _rest.has(place) or (required.get(place) is some(names) and are_required(names, rule))
    }

    required[next] = required_names(its_rule)
  }

  Checker { schema, required }
}

fn required_names(rule: Rule) -> List<Text> {
  claim are_required(result, rule)

  rule.slots.keys().filter(name => rule.slots[name].is_required)
}

// The fields keep to the rule, except that some may still be missing.
spec fn starts_well(rule: Rule, fields: [Field]) -> Bool {
  (every field in fields {
    rule.slots.get(field.name) is some(slot) and slot.admits(field)
  })
    and (every name, slot in rule.slots {
      slot.may_repeat or fields.count(field => field.name == name) <= 1
    })
    and every i in 1..fields.size { not is_backward(rule, fields[i - 1].name, fields[i].name) }
}

fn breaches(rule: Rule, required: [Text], fields: [Field]) -> List<Shape> {
  proved require are_required(required, rule)
  claim result.is_empty() == rule.allows(fields)

  var found = Set<Shape>(), names = Set<Text>()
  for at, field in fields {
    invariant every name: Text {
      names.has(name) == fields[..at].any(done => done.name == name)
    }

    invariant found.is_empty() == starts_well(rule, fields[..at])

    is_first = names.add(field.name)

    // Nothing else is held against a field that has no slot, so that it's reported once.
    slot = rule.slots.get(field.name) else {
      found.add(:shows(:has(field.name)))
      continue
    }

    if not (is_first or slot.may_repeat) { found.add(:shows(:repeats(field.name))) }
    if not slot.admits(field) { found.add(wrong_value(slot, field)) }
    if at > 0 and is_backward(rule, fields[at - 1].name, field.name) {
      found.add(:shows(:precedes(fields[at - 1].name, field.name)))
    }
  }

  missing = required.filter(name => not names.has(name))
  found.keys() + missing.map(name => Shape.missing(name))
}

// A line with codes has a problem for each different wrong value, and others for each wrong kind.
fn wrong_value(slot: Slot, field: Field) -> Shape {
  if slot.codes.is_empty() { return :shows(:holds(field.name, field.kind)) }
  :has_value(field.name, field.value)
}

fn is_backward(rule: Rule, first: Str, second: Str) -> Bool {
  is_ordered_pair(first, second)
    and rule.slots.get(first) is some(earlier)
    and rule.slots.get(second) is some(later)
    and earlier.step > later.step
}

fn Checker.problems_of(self, element: Element) -> List<Shape> {
  claim result.is_empty() == @schema.allows(element)

  rule = @schema.rules.get(element.place) else return breaches(Rule {}, [], element.fields)
  breaches(rule, @required[element.place], element.fields)
}

// An unexpected element is one finding, and what's inside it isn't looked at.
pub fn Checker.findings(self, document: Document) -> List<Finding> {
  claim result.is_empty() == every element in document.elements { @schema.allows(element) }

  var found = List<Finding>(), skipped = Set<Size>(), unexpected = Set<(Size, Text)>()
  for index, element in document.elements {
    invariant found.is_empty() == every done in document.elements[..index] { @schema.allows(done) }
    invariant if found.is_empty() { skipped.is_empty() and unexpected.is_empty() }

    if document.parent_of(index) is some(parent)
        and (skipped.has(parent) or unexpected.has((parent, element.place.name))) {
      skipped.add(index)
      continue
    }

    problems = @problems_of(element)
    found.append(problems.map(problem => Finding { element: index, problem }))
    for problem in problems {
      if problem is :shows(:has(name)) { unexpected.add((index, name)) }
    }
  }

  found
}
