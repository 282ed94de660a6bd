import random
import ./elements { Document }
import ./survey { Survey }

fn found_in(samples: [Text], limit: Percent = 5) -> List<Rarity> {
  var survey = Survey()
  for xml in samples { survey.add("sample", Document.parse(xml)) }
  rarities(survey.learn().schema, survey.sightings, limit)
}

// Returns the shapes that are held against the first of 20 files, when the others are `usual`.
fn shapes(odd: Text, usual: Text) -> List<Problem> {
  found = found_in([odd] + List.filled(19, usual))
  expect found.all(rarity => rarity.files == [0])
  found.map(rarity => rarity.shape)
}

test shapes {
  "<r><a/></r>", "<r><a/></r>"                              => []
  "<r><a/><x><y/></x></r>", "<r><a/></r>"                   => [:forbidden(:has("x"))]
  "<r/>", `<r id="1"/>`                                     => [:missing("@id")]
  "<r><i><a/></i><i/></r>", "<r><i><a/></i><i><a/></i></r>" => [:missing("a")]
  "<r><a/><a/></r>", "<r><a/></r>"                          => [:forbidden(:repeats("a"))]
  "<r>n/a</r>", "<r>1</r>"                                  => [:forbidden(:holds("r", :text))]
  "<r/>", "<r>hello</r>"                                    => [:forbidden(:holds("r", :empty))]
  "<r>1</r>", "<r>1.5</r>"                                  => []
  "<other><a/></other>", "<r><a/></r>"                      => [:forbidden(:has("other"))]
}

test is_rare {
  1, 20, 5   => true
  1, 19, 5   => false
  0, 20, 5   => false
  1, 1000, 0 => false
}

test "a child that few parents have isn't rare if most files have it" {
  expect found_in(List.filled(20, "<r><i><x/></i>{"<i/>".repeat(50)}</r>")) == []
}

// A file is a list of <i> elements, and each of those is one of these.
table Item | xml: Str                  | count: Int | has_text: Bool {
  bare     | "<i/>"                    | 0          | false
  number   | "<i><a>1</a></i>"         | 1          | false
  word     | "<i><a>x</a></i>"         | 1          | true
  twice    | "<i><a>1</a><a>2</a></i>" | 2          | false
}

type Pile = List<List<Item>> where 1 <= it.size <= 12

fn files_with(pile: Pile, is_wanted: fn(Item) -> Bool) -> List<Size> {
  List.filled_by(pile.size, file => Size(file)).filter(file => pile[file].any(is_wanted))
}

test "exactly the files that a plain search finds are listed" (pile: Pile) {
  with_item = files_with(pile, _ => true)
  with_a = files_with(pile, item => item.count > 0)
  candidates: List<(Problem, List<Size>, Int)> = [
    (:forbidden(:has("a")), with_a, with_item.size),
    (:missing("a"), files_with(pile, item => item.count == 0), with_item.size),
    (:forbidden(:repeats("a")), files_with(pile, item => item.count > 1), with_a.size),
    (:forbidden(:holds("a", :text)), files_with(pile, item => item.has_text), with_a.size),
  ]

  expected = candidates.filter(((_, files, out_of)) => 0 < files.size * 5 <= out_of * 2)
  samples = pile.map(items => "<r>{items.map(item => item.xml).join("")}</r>")
  found = found_in(samples, 40).filter(rarity => rarity.place.name == "i")
  expect Set.of(found.map(rarity => (rarity.shape, rarity.files, rarity.out_of)))
    == Set.of(expected)
}

// Each letter is a child.
fn children(letters: Str) -> Text {
  "<r>{letters.char_list().map(letter => "<{letter}/>").join("")}</r>"
}

fn before(first: Str, second: Str) -> Problem { :forbidden(:precedes(first, second)) }

test "a child that's out of place is blamed, and its new neighbors aren't" {
  expect shapes(children("zxyw"), children("zyxw")) == [before("x", "y")]
  expect shapes(children("yxwz"), children("zyxw")) == [before("w", "z")]
  expect shapes(children("wzyx"), children("zyxw")) == [before("w", "z")]
}

test "one huge file doesn't set the usual order" {
  odd = "<all>{children("ba").repeat(100)}</all>"
  expect shapes(odd, "<all>{children("ab").repeat(2)}</all>") == [before("b", "a")]
}

test "a mistake is found beside children that really come in either order" {
  samples =
    [children("abyz")] + List.filled(10, children("zaby")) + List.filled(10, children("zbay"))
  expect found_in(samples).map(rarity => (rarity.shape, rarity.files)) == [(before("y", "z"), [0])]
}

test "children that come in no order at all aren't blamed" {
  letters = "abcdefghijklmnopqrstuvwxyzABCDEFGHIJKLMN".first_bytes(each(5, 15, 22, 40))
  var rng = random.new(1), shuffled = letters.char_list(), samples = List<Text>()
  for _ in 0..100 {
    rng.shuffle(edit shuffled)
    samples.push(children(shuffled.map(letter => "{letter}").join("")))
  }

  expect found_in(samples) == []
}
