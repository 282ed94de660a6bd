import ./check { Checker }
import ./elements { Document, document_place }
import ./helpers { counts_of }

fn learned(samples: [Str]) -> Schema { infer(counts_of(samples)) }

test "a rule has each field's place in the order, count and kinds" {
  schema = learned([`<r id="1"><z>1</z><y/><y/></r>`, `<r id="x"><z>1.5</z></r>`])
  rule = schema.rules[document_place.child("r")]
  expect rule.slots.keys() == ["@id", "z", "y"]
  expect rule.slots.values() == [
    Slot { is_required: true, may_repeat: false, kinds: [:integer, :text], step: 0 },
    Slot { is_required: true, may_repeat: false, kinds: [:integer, :decimal], step: 1 },
    Slot { is_required: false, may_repeat: true, kinds: [:empty], step: 2 },
  ]
}

test "one parent without a child makes it optional, even if every file has it" {
  schema = learned(["<r><i><a/></i><i/></r>"])
  expect not schema.rules[Place { parent: "r", name: "i" }].slots["a"].is_required
}

test "the same name under another parent has its own rule" {
  schema = learned(["<r><a><n><x/></n></a><b><n/></b></r>"])
  swapped = Document.parse("<r><a><n/></a><b><n><x/></n></b></r>")
  expect Checker(schema).findings(swapped).map(finding => finding.problem)
    == [:missing("x"), :shows(:has("x"))]
}

test "children that were never seen together are listed by name, whichever came first" {
  samples = each(["<r><a/></r>", "<r><b/></r>"], ["<r><b/></r>", "<r><a/></r>"])
  expect learned(samples).rules[document_place.child("r")].slots.keys() == ["a", "b"]
}
