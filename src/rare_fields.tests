import ./helpers { with_values }
import ./rare { found_among, found_in }

// The first file is the odd one.
fn one_in_twenty(odd: Text, usual: Text) -> List<(Shape, List<Size>, Int)> {
  found_among([(1, odd), (19, usual)], xml => xml)
}

test one_in_twenty {
  "<r><a/></r>", "<r><a/></r>"                              => []
  "<r><a/><x><y/></x></r>", "<r><a/></r>"                   => [(:shows(:has("x")), [0], 20)]
  "<r/>", `<r id="1"/>`                                     => [(:missing("@id"), [0], 20)]
  "<r><i><a/></i><i/></r>", "<r><i><a/></i><i><a/></i></r>" => [(:missing("a"), [0], 20)]
  "<r><a/><a/></r>", "<r><a/></r>"                          => [(:shows(:repeats("a")), [0], 20)]
  "<r>n/a</r>", "<r>1</r>"                                  => [(:shows(:holds("r", :text)), [0], 20)]
  "<r/>", "<r>hello</r>"                                    => [(:shows(:holds("r", :empty)), [0], 20)]
  "<r>1</r>", "<r>1.5</r>"                                  => []
  "<other><a/></other>", "<r><a/></r>"                      => [(:shows(:has("other")), [0], 20)]
}

test "a field with a list of codes still has its rare kinds" {
  expect found_among([(1, ""), (19, "EUR")], with_values)
    == [(:shows(:holds("a", :empty)), [0], 20)]
}

test "a child that few parents have isn't rare if most files have it" {
  expect found_in(List.filled(20, "<r><i><x/></i>{"<i/>".repeat(50)}</r>")) == []
}

// A file is a list of <i> elements, and each of those is one of these.
table Item | xml: Str                  | count: Int | has_text: Bool {
  bare     | "<i/>"                    | 0          | false
  number   | "<i><a>1</a></i>"         | 1          | false
  word     | "<i><a>x</a></i>"         | 1          | true
  twice    | "<i><a>1</a><a>2</a></i>" | 2          | false
}

type Pile = List<List<Item>> where 1 <= it.size <= 12

fn files_with(pile: Pile, is_wanted: fn(Item) -> Bool) -> List<Size> {
  List.filled_by(pile.size, file => Size(file)).filter(file => pile[file].any(is_wanted))
}

test "exactly the files that a plain search finds are listed" (pile: Pile) {
  with_item = files_with(pile, _ => true)
  with_a = files_with(pile, item => item.count > 0)
  candidates: List<(Shape, List<Size>, Int)> = [
    (:shows(:has("a")), with_a, with_item.size),
    (:missing("a"), files_with(pile, item => item.count == 0), with_item.size),
    (:shows(:repeats("a")), files_with(pile, item => item.count > 1), with_a.size),
    (:shows(:holds("a", :text)), files_with(pile, item => item.has_text), with_a.size),
  ]

  expected = candidates.filter(((_, files, out_of)) => 0 < files.size * 5 <= out_of * 2)
  samples = pile.map(items => "<r>{items.map(item => item.xml).join("")}</r>")
  found = found_in(samples, 40).filter(rarity => rarity.place.name == "i")
  expect Set.of(found.map(rarity => (rarity.shape, rarity.files, rarity.out_of)))
    == Set.of(expected)
}
