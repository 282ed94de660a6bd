import ./elements { Place, document_place }
import ./kinds { Kind }
import ./schema { Slot }

fn once(step: Int, kind: Kind) -> Slot {
  Slot { is_required: true, may_repeat: false, kinds: [kind], step }
}

// An <r id> holds an a, and then any number of b and one c in any order.
fn problems(xml: Str) -> List<Shape> {
  document_slots: Map<Text, Slot> = Map.of_pairs([("r", once(0, :empty))])
  root_slots: Map<Text, Slot> = Map.of_pairs([
    ("@id", once(0, :integer)),
    ("a", once(1, :decimal)),
    ("b", Slot { ..once(2, :empty), is_required: false, may_repeat: true }),
    ("c", once(2, :empty)),
  ])

  rules = Map.of_pairs([
    (document_place, Rule { slots: document_slots }),
    (document_place.child("r"), Rule { slots: root_slots }),
  ])

  Checker(Schema { rules }).findings(Document.parse(xml)).map(finding => finding.problem)
}

test problems {
  `<r id="1"><a>1.5</a><c/></r>`        => []
  `<r id="1"><a>1</a><b/><c/><b/></r>`  => []
  `<r><a>1</a></r>`                     => [:missing("@id"), :missing("c")]
  `<r id="1"><a>1</a><a>2</a><c/></r>`  => [:shows(:repeats("a"))]
  `<r id="x"><a/><c/></r>`              => [:shows(:holds("@id", :text)), :shows(:holds("a", :empty))]
  `<r id="1"><c/><a>1</a></r>`          => [:shows(:precedes("c", "a"))]
  `<r id="1"><a unit="m">1</a><c/></r>` => [:shows(:has("@unit"))]
  `<r id="1">stray<a>1</a><c/></r>`     => [:shows(:holds("r", :text))]
}

test "nothing is reported inside an unexpected element" {
  expect problems(`<r id="1"><a>1</a><c/><x k="1"><y><z/></y></x></r>`) == [:shows(:has("x"))]
}
