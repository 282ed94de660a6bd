import random
import ./codes { CodeOptions }
import ./helpers { pile_of, survey_of, with_values }
import ./kinds { Kind }

fn found_in(
  samples: [Text],
  limit: Percent = 5,
  options: CodeOptions = CodeOptions {},
) -> List<Rarity> {
  survey = survey_of(samples, options)
  rarities(survey.learn().schema, survey, limit)
}

// Returns the shapes that are held against the first of 20 files, when the others are `usual`.
fn shapes(odd: Text, usual: Text) -> List<Shape> {
  found = found_in([odd] + List.filled(19, usual))
  expect found.all(rarity => rarity.files == [0])
  found.map(rarity => rarity.shape)
}

test shapes {
  "<r><a/></r>", "<r><a/></r>"                              => []
  "<r><a/><x><y/></x></r>", "<r><a/></r>"                   => [:shows(:has("x"))]
  "<r/>", `<r id="1"/>`                                     => [:missing("@id")]
  "<r><i><a/></i><i/></r>", "<r><i><a/></i><i><a/></i></r>" => [:missing("a")]
  "<r><a/><a/></r>", "<r><a/></r>"                          => [:shows(:repeats("a"))]
  "<r>n/a</r>", "<r>1</r>"                                  => [:shows(:holds("r", :text))]
  "<r/>", "<r>hello</r>"                                    => [:shows(:holds("r", :empty))]
  "<r>1</r>", "<r>1.5</r>"                                  => []
  "<other><a/></other>", "<r><a/></r>"                      => [:shows(:has("other"))]
}

test "a field with a list of codes still has its rare kinds" {
  expect shapes("<r><a/></r>", "<r><a>EUR</a></r>") == [:shows(:holds("a", :empty))]
}

test is_rare {
  1, 20, 5   => true
  1, 19, 5   => false
  0, 20, 5   => false
  1, 1000, 0 => false
}

test "a child that few parents have isn't rare if most files have it" {
  expect found_in(List.filled(20, "<r><i><x/></i>{"<i/>".repeat(50)}</r>")) == []
}

// A file is a list of <i> elements, and each of those is one of these.
table Item | xml: Str                  | count: Int | has_text: Bool {
  bare     | "<i/>"                    | 0          | false
  number   | "<i><a>1</a></i>"         | 1          | false
  word     | "<i><a>x</a></i>"         | 1          | true
  twice    | "<i><a>1</a><a>2</a></i>" | 2          | false
}

type Pile = List<List<Item>> where 1 <= it.size <= 12

fn files_with(pile: Pile, is_wanted: fn(Item) -> Bool) -> List<Size> {
  List.filled_by(pile.size, file => Size(file)).filter(file => pile[file].any(is_wanted))
}

test "exactly the files that a plain search finds are listed" (pile: Pile) {
  with_item = files_with(pile, _ => true)
  with_a = files_with(pile, item => item.count > 0)
  candidates: List<(Shape, List<Size>, Int)> = [
    (:shows(:has("a")), with_a, with_item.size),
    (:missing("a"), files_with(pile, item => item.count == 0), with_item.size),
    (:shows(:repeats("a")), files_with(pile, item => item.count > 1), with_a.size),
    (:shows(:holds("a", :text)), files_with(pile, item => item.has_text), with_a.size),
  ]

  expected = candidates.filter(((_, files, out_of)) => 0 < files.size * 5 <= out_of * 2)
  samples = pile.map(items => "<r>{items.map(item => item.xml).join("")}</r>")
  found = found_in(samples, 40).filter(rarity => rarity.place.name == "i")
  expect Set.of(found.map(rarity => (rarity.shape, rarity.files, rarity.out_of)))
    == Set.of(expected)
}

// Each letter is a child.
fn children(letters: Str) -> Text {
  "<r>{letters.char_list().map(letter => "<{letter}/>").join("")}</r>"
}

fn before(first: Str, second: Str) -> Shape { :shows(:precedes(first, second)) }

test "a child that's out of place is blamed, and its new neighbors aren't" {
  expect shapes(children("zxyw"), children("zyxw")) == [before("x", "y")]
  expect shapes(children("yxwz"), children("zyxw")) == [before("w", "z")]
  expect shapes(children("wzyx"), children("zyxw")) == [before("w", "z")]
}

test "one huge file doesn't set the usual order" {
  odd = "<all>{children("ba").repeat(100)}</all>"
  expect shapes(odd, "<all>{children("ab").repeat(2)}</all>") == [before("b", "a")]
}

test "a mistake is found beside children that really come in either order" {
  samples =
    [children("abyz")] + List.filled(10, children("zaby")) + List.filled(10, children("zbay"))
  expect found_in(samples).map(rarity => (rarity.shape, rarity.files)) == [(before("y", "z"), [0])]
}

test "children that come in no order at all aren't blamed" {
  letters = "abcdefghijklmnopqrstuvwxyzABCDEFGHIJKLMN".first_bytes(each(5, 15, 22, 40))
  var rng = random.new(1), shuffled = letters.char_list(), samples = List<Text>()
  for _ in 0..100 {
    rng.shuffle(edit shuffled)
    samples.push(children(shuffled.map(letter => "{letter}").join("")))
  }

  expect found_in(samples) == []
}

// An element below the root, and the name and kind of each of its attributes and children.
data Parent { tag: Text, names: List<Text>, kinds: List<Kind> }

table value_of(kind: Kind) -> Str {
  :empty    => ""
  :boolean  => "true"
  :integer  => "1"
  :decimal  => "1.5"
  :date     => "2026-12-31"
  :time     => "09:30"
  :datetime => "2026-12-31T09:30"
  :text     => "n/a"
}

const field_names: List<Text> = ["@k", "d", "c", "b", "a"]

// Each pile has its own habits, which its files break now and then.
fn draw_files(edit rng: random.Rng) -> List<List<Parent>> {
  usual_kinds = field_names.map(_ => Kind.all[rng.below(Kind.all.size)])
  usual_counts = field_names.map(_ => min(rng.below(5), 1))
  slip_odds = 5 + rng.below(30)
  var files = List.filled(1 + rng.below(30), List<Parent>())
  for edit file in files {
    for _ in 0..rng.below(4) {
      var fields = List<(Text, Kind)>()
      for at, name in field_names {
        count = if rng.below(slip_odds) == 0 { rng.below(3) } else { usual_counts[at] }
        for _ in 0..if name == "@k" { min(count, 1) } else { count } {
          any_kind = Kind.all[rng.below(Kind.all.size)]
          fields.push((name, if rng.below(slip_odds) == 0 { any_kind } else { usual_kinds[at] }))
        }
      }

      if rng.below(slip_odds) < 2 { rng.shuffle(edit fields) }
      fields.sort_by(field => field.0 != "@k")
      tag = ["i", "j"][rng.below(2)]
      file.push(Parent {
        tag,
        names: fields.map(field => field.0),
        kinds: fields.map(field => field.1),
      })
    }
  }

  files
}

fn xml_of(file: [Parent]) -> Text {
  var xml = ""
  for parent in file {
    var attribute = "", inner = ""
    for at, name in parent.names {
      value = value_of(parent.kinds[at])
      if name == "@k" { attribute = " k='{value}'" } else { inner.add("<{name}>{value}</{name}>") }
    }

    xml.add("<{parent.tag}{attribute}>{inner}</{parent.tag}>")
  }

  "<r>{xml}</r>"
}

fn Parent.has_shape(self, shape: Shape) -> Bool {
  indexes = List.filled_by(@names.size, at => at)
  match shape {
    :missing(name) => not @names.has(name)
    :shows(:has(name)) => @names.has(name)
    :shows(:repeats(name)) => @names.count(other => other == name) > 1
    :shows(:holds(name, kind)) => indexes.any(at => @names[at] == name and @kinds[at] == kind)
    :shows(:precedes(first, second)) => @names.join("").contains(first + second)
    :has_value(name, code) => indexes.any(at => @names[at] == name and value_of(@kinds[at]) == code)
  }
}

// Searches every file for a shape, and for the chance to have had it, as NOTES.md describes them.
fn search(files: [List<Parent>], tag: Str, shape: Shape) -> Rarity {
  needed: List<Text> = match shape {
    :missing(_) | :shows(:has(_)) => []
    :shows(:repeats(name)) | :shows(:holds(name, _)) | :has_value(name, _) => [name]
    :shows(:precedes(first, second)) => [first, second]
  }

  var found = Rarity { place: Place { parent: "r", name: tag }, shape, files: [], out_of: 0 }
  for number, file in files {
    parents = file.filter(parent => parent.tag == tag)
    has_needed = needed.all(name => parents.any(parent => parent.names.has(name)))
    if has_needed and not parents.is_empty() { found.out_of += 1 }
    if parents.any(parent => parent.has_shape(shape)) { found.files.push(number) }
  }

  found
}

fn Rarity.is_usual(self, limit: Int) -> Bool { @files.size * 100 > @out_of * limit }

// All the rare shapes but the orders.
fn plain_rarities(files: [List<Parent>], tag: Str, limit: Int) -> List<Rarity> {
  var candidates = List<Shape>()
  for name in field_names {
    candidates.append([:missing(name), :shows(:has(name)), :shows(:repeats(name))])
    usual = Kind.all.filter(kind => search(files, tag, :shows(:holds(name, kind))).is_usual(limit))
    for kind in Kind.all {
      if kind == :integer and usual.has(:decimal) { continue }
      if kind != :empty and usual.has(:text) { continue }
      candidates.push(:shows(:holds(name, kind)))
    }
  }

  others = candidates
    .map(shape => search(files, tag, shape))
    .filter(found => not found.files.is_empty() and not found.is_usual(limit))
  others + field_names.flat_map(name => plain_codes(files, tag, name, others, limit))
}

fn files_in(found: [Rarity]) -> Int { Set.of(found.flat_map(rarity => rarity.files)).size }

// In these piles each kind has just one value, so the files with a code are those with its kind.
fn plain_codes(
  files: [List<Parent>],
  tag: Str,
  name: Str,
  others: [Rarity],
  limit: Int,
) -> List<Rarity> {
  kinds = Kind.all.filter(kind => kind != :empty)
  held = kinds
    .map(kind => search(files, tag, :shows(:holds(name, kind))))
    .filter(found => not found.files.is_empty())
  with_text = search(files, tag, :shows(:holds(name, :text))).files.size
  if files_in(held) < 10 * held.size or 2 * with_text <= files_in(held) { return [] }

  var rare = List<Rarity>()
  for found in held {
    tail = held.filter(other => other.files.size <= found.files.size)
    if others.has(found) or files_in(tail) * 100 > found.out_of * limit { continue }
    :shows(:holds(_, kind)) = found.shape else panic("only kinds were searched for")
    rare.push(search(files, tag, :has_value(name, value_of(kind))))
  }

  rare
}

test "every sort of shape is listed with the files that a plain search finds" (
  seed: u64,
  limit: Percent,
) {
  var rng = random.new(seed)
  files = draw_files(edit rng)
  found =
    found_in(files.map(file => xml_of(file)), limit).filter(rarity => rarity.place.parent == "r")
  expect found.map(rarity => rarity.files.size).is_sorted() and Set.of(found).size == found.size
  for rarity in found {
    expect rarity == search(files, rarity.place.name, rarity.shape) and not rarity.is_usual(limit)
  }

  expect Set.of(found.filter(rarity => rarity.shape is not :shows(:precedes(_, _))))
    == Set.of(plain_rarities(files, "i", limit) + plain_rarities(files, "j", limit))
}

test "the same files are blamed in whatever order they're read" (seed: u64, limit: Percent) {
  var rng = random.new(seed)
  samples = draw_files(edit rng).map(file => xml_of(file))
  var numbers = List.filled_by(samples.size, number => Size(number))
  rng.shuffle(edit numbers)

  var found = found_in(numbers.map(number => samples[number]), limit)
  for edit rarity in found {
    rarity.files = rarity.files.map(file => numbers[file]).sorted()
  }

  expect found == found_in(samples, limit)
}

// The rare orders among 40 files, which are the `odd` ones and then copies of `usual`.
fn orders(odd: [Text], usual: Str) -> Map<Shape, List<Size>> {
  samples = odd.map(letters => children(letters)) + List.filled(40 - odd.size, children(usual))
  found = found_in(samples).filter(rarity => rarity.shape is :shows(:precedes(_, _)))
  Map.of(found, rarity => (rarity.shape, rarity.files))
}

test "a stray child in one file doesn't hide the wrong order in another" {
  expect orders(["ba", "bxa"], "ab").entry_list()
    == [MapEntry { key: before("b", "a"), value: [0] }]
}

test "a stray child doesn't get a step along the usual order blamed" {
  expect orders(["cxa", "aca"], "abc").keys() == [before("c", "a")]
}

test "a rare child can be out of its own usual order" {
  samples = ["abx"] + List.filled(19, "axb") + List.filled(380, "ab")
  found = found_in(samples.map(letters => children(letters)))
  expect found.map(rarity => rarity.shape) == [before("b", "x"), :shows(:has("x"))]
  expect found[0].files == [0]
}

test "two odd files are blamed for just their steps against the usual order" (seed: u64) {
  var rng = random.new(seed)
  var usual: List<Text> = ["a", "b", "c", "d", "e"]
  rng.shuffle(edit usual)
  usual.truncate(2 + rng.below(4))

  var odd = List<Text>(), expected = Map<Shape, List<Size>>()
  for file in 0..2 {
    ranks = List.filled_by(rng.below(7), _ => rng.below(usual.size))
    var letters = ranks.map(rank => usual[rank])
    stray_at = rng.below(10)
    if stray_at <= ranks.size { letters.insert(stray_at, "x") }
    odd.push(letters.join(""))
    for at in 1..ranks.size {
      if ranks[at - 1] > ranks[at] and at != stray_at {
        expected.get_or_insert(before(usual[ranks[at - 1]], usual[ranks[at]]), []).push_unique(file)
      }
    }
  }

  expect orders(odd, usual.join("")) == expected
}

test "a child that usually follows an alternating pair is blamed for coming before it" {
  expect orders(["xab"], "ababx") == Map.of_pairs([(before("x", "a"), [0])])
}

// A usual file has a run of parts, and each of those has its own children, in one of these forms.
table Part    | forms: Str {
  single      | "0"
  optional    | "0,0,0,"
  repeated    | "0,00"
  alternating | "01,0101,010101"
  many_pairs  | "0101,010101"
  either_way  | "01,10"
}

// The children of the first part are a and b, those of the second are c and d, and so on.
fn draw_usual(edit rng: random.Rng, parts: [Part]) -> List<u8> {
  var letters = List<u8>()
  for at, part in parts {
    forms = part.forms.split(',').list()
    for digit in forms[rng.below(forms.size)].bytes {
      letters.push('a' + u8(2 * at) + (digit - '0'))
    }
  }

  letters
}

fn part_of(letter: u8) -> u8 { (letter - 'a') / 2 }

test "one odd file is blamed for just its steps back, whatever the usual files' pattern" (
  seed: u64,
) {
  var rng = random.new(seed)
  parts = List.filled_by(2 + rng.below(4), _ => Part.all[rng.below(Part.all.size)])
  var files = List.filled_by(80, _ => draw_usual(edit rng, parts))
  rng.shuffle(edit files[0])

  var expected = Map<Shape, List<Size>>()
  for at in 1..files[0].size {
    (first, second) = (files[0][at - 1], files[0][at])
    if part_of(first) > part_of(second) {
      expected[before("{Char(first)}", "{Char(second)}")] = [0]
    }
  }

  found = found_in(files.map(letters => children(letters.utf8_lossy())))
    .filter(rarity => rarity.shape is :shows(:precedes(_, _)))
  expect Map.of(found, rarity => (rarity.shape, rarity.files)) == expected
}

// Each pair is a number of files, and the children that each of them has.
fn found_among(groups: [(Size, Text)]) -> List<(Shape, List<Size>, Int)> {
  found_in(pile_of(groups, children)).map(rarity => (rarity.shape, rarity.files, rarity.out_of))
}

test "one file that's out of order doesn't hide another" {
  expect found_among([(80, "ab"), (13, "abc"), (5, "ac"), (1, "ca"), (1, "ba")])
    == [(before("b", "a"), [99], 94)]
  expect found_among([(92, "ab"), (3, "apb"), (3, "aqb"), (1, "bxa"), (1, "ba")]) == [
    (:shows(:has("x")), [98], 100),
    (before("b", "a"), [99], 100),
    (:shows(:has("p")), [92, 93, 94], 100),
    (:shows(:has("q")), [95, 96, 97], 100),
  ]
}

// Each file is a list of parents, and each letter of those is a child. Some children are seldom
// there, and some parents have theirs shuffled.
fn draw_parents(edit rng: random.Rng) -> List<List<Text>> {
  var usual: List<Text> = ["a", "b", "c", "d", "e"]
  rng.shuffle(edit usual)
  odds = usual.map(_ => [1, 1, 2, 6, 20][rng.below(5)])
  (slip_odds, most_parents) = (2 + rng.below(30), 1 + rng.below(3))
  var files = List.filled(1 + rng.below(80), List<Text>())
  for edit file in files {
    for _ in 0..=rng.below(most_parents) {
      var letters = List<Text>()
      for at, letter in usual {
        if rng.below(odds[at]) == 0 { letters.grow_by(1 + rng.below(5) / 3 * 2, letter) }
      }

      if rng.below(slip_odds) == 0 { rng.shuffle(edit letters) }
      file.push(letters.join(""))
    }
  }

  files
}

fn count_anywhere_before(files: [List<Text>], first: Str, second: Str) -> Int {
  files.count(file => file.any(parent => parent.cut_text(first).1?.contains(second) == true))
}

test "an order that meets the rule is listed with its files, whatever else is in the pile" (
  seed: u64,
  limit: Percent,
) {
  var rng = random.new(seed)
  files = draw_parents(edit rng)
  samples = files.map(file => "<all>{file.map(parent => children(parent)).join("")}</all>")
  found = found_in(samples, limit)
  numbers = List.filled_by(files.size, at => Size(at))
  for a in "a b c d e".words() {
    for b in "a b c d e".words().filter(other => other != a) {
      direct = numbers.filter(at => files[at].any(parent => parent.contains("{b}{a}")))
      both = files.count(file => file.join("").contains(a) and file.join("").contains(b))
      if not direct.is_empty()
          and 2 * count_anywhere_before(files, a, b) > both
          and 100 * count_anywhere_before(files, b, a) <= limit * both {
        place = Place { parent: "all", name: "r" }
        expect found.has(Rarity { place, shape: before(b, a), files: direct, out_of: both })
      }
    }
  }
}

// Each row has a file's values, between commas. The field always gets a list.
fn rare_codes_in(rows: [Text], limit: Percent) -> List<(Text, List<Size>)> {
  samples = rows.map(row => with_values(row))
  found_in(samples, limit, CodeOptions { forced: Set.of(["a"]) })
    .filter_map(rarity => if rarity.shape is :has_value(_, code) {
      (code, rarity.files)
    } else {
      none
    })
}

// The rare codes among 60 files, of which 3 are 5%. The `odd` ones come first.
fn odd_codes(odd: [Text], usual: Text) -> List<Text> {
  rare_codes_in(odd + List.filled(60 - odd.size, usual), 5).map(found => found.0)
}

test odd_codes {
  ["c", "b", "a"], "x"           => ["a", "b", "c"]
  ["d", "c", "b", "a"], "x"      => []
  ["d,c", "b,a,a"], "x"          => ["a", "b", "c", "d"]
  ["a", "a", "b"], "x"           => ["b", "a"]
  ["a", "a", "b", "b", "c"], "x" => ["c"]
  ["a", "a", "7"], "1"           => ["7"]
  ["a", "b", "c", "7"], "1"      => []
  ["a", "x", "x", "x", "x"], ""  => ["a"]
}

test "a code is listed with its files exactly if its tail is rare" (seed: u64, limit: Percent) {
  var rng = random.new(seed)
  names = List.filled_by(2 + rng.below(15), number => "c{number}")
  var files = List.filled(1 + rng.below(60), List<Text>())
  for edit file in files {
    for _ in 0..=rng.below(3) { file.push(names[rng.below(1 + rng.below(names.size))]) }
  }

  var expected = List<(Text, List<Size>)>()
  for code in names.sorted() {
    own = List.filled_by(files.size, at => Size(at)).filter(at => files[at].has(code))
    tail = names.filter(other => files.count(file => file.has(other)) <= own.size)
    together = files.count(file => file.any(other => tail.has(other)))
    if not own.is_empty() and together * 100 <= files.size * limit { expected.push((code, own)) }
  }

  expect rare_codes_in(files.map(file => file.join(",")), limit)
    == expected.sorted_by(found => found.1.size)
}
