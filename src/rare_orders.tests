import random
import ./facts { Shape }
import ./helpers { pile_of }
import ./rare { found_among, found_in }

// Each letter is a child.
fn children(letters: Str) -> Text {
  "<r>{letters.char_list().map(letter => "<{letter}/>").join("")}</r>"
}

fn before(first: Str, second: Str) -> Shape { :shows(:precedes(first, second)) }

// Leaves out the other shapes, which odd files often have too.
fn orders_in(found: [Rarity]) -> Map<Shape, List<Size>> {
  orders = found.filter(rarity => rarity.shape is :shows(:precedes(_, _)))
  Map.of(orders, rarity => (rarity.shape, rarity.files))
}

test "a child that's out of place is blamed, and its new neighbors aren't" {
  expect found_among([(1, "zxyw"), (19, "zyxw")], children) == [(before("x", "y"), [0], 20)]
  expect found_among([(1, "yxwz"), (19, "zyxw")], children) == [(before("w", "z"), [0], 20)]
  expect found_among([(1, "wzyx"), (19, "zyxw")], children) == [(before("w", "z"), [0], 20)]
}

test "one huge file doesn't set the usual order" {
  groups: List<(Size, Text)> = [(1, children("ba").repeat(100)), (19, children("ab").repeat(2))]
  expect found_among(groups, parents => "<all>{parents}</all>") == [(before("b", "a"), [0], 20)]
}

test "a mistake is found beside children that really come in either order" {
  expect found_among([(1, "abyz"), (10, "zaby"), (10, "zbay")], children)
    == [(before("y", "z"), [0], 21)]
}

test "a rare child can be out of its own usual order" {
  expect found_among([(1, "abx"), (19, "axb"), (380, "ab")], children) == [
    (before("b", "x"), [0], 20),
    (:shows(:has("x")), List.filled_by(20, file => Size(file)), 400),
  ]
}

test "a child that usually follows an alternating pair is blamed for coming before it" {
  expect found_among([(1, "xab"), (39, "ababx")], children) == [(before("x", "a"), [0], 40)]
}

test "a stray child in one file doesn't hide the wrong order in another" {
  expect found_among([(1, "ba"), (1, "bxa"), (38, "ab")], children)
    == [(:shows(:has("x")), [1], 40), (before("b", "a"), [0], 40)]
}

test "a stray child doesn't get a step along the usual order blamed" {
  found = found_in(pile_of([(1, "cxa"), (1, "aca"), (38, "abc")], children))
  expect orders_in(found).keys() == [before("c", "a")]
}

test "one file that's out of order doesn't hide another" {
  expect found_among([(80, "ab"), (13, "abc"), (5, "ac"), (1, "ca"), (1, "ba")], children)
    == [(before("b", "a"), [99], 94)]
  expect found_among([(92, "ab"), (3, "apb"), (3, "aqb"), (1, "bxa"), (1, "ba")], children) == [
    (:shows(:has("x")), [98], 100),
    (before("b", "a"), [99], 100),
    (:shows(:has("p")), [92, 93, 94], 100),
    (:shows(:has("q")), [95, 96, 97], 100),
  ]
}

test "children that come in no order at all aren't blamed" {
  letters = "abcdefghijklmnopqrstuvwxyzABCDEFGHIJKLMN".first_bytes(each(5, 15, 22, 40))
  var rng = random.new(1), shuffled = letters.char_list(), samples = List<Text>()
  for _ in 0..100 {
    rng.shuffle(edit shuffled)
    samples.push(children(shuffled.map(letter => "{letter}").join("")))
  }

  expect found_in(samples) == []
}

test "two odd files are blamed for just their steps against the usual order" (seed: u64) {
  var rng = random.new(seed)
  var usual: List<Text> = ["a", "b", "c", "d", "e"]
  rng.shuffle(edit usual)
  usual.truncate(2 + rng.below(4))

  var odd = List<Text>(), expected = Map<Shape, List<Size>>()
  for file in 0..2 {
    ranks = List.filled_by(rng.below(7), _ => rng.below(usual.size))
    var letters = ranks.map(rank => usual[rank])
    stray_at = rng.below(10)
    if stray_at <= ranks.size { letters.insert(stray_at, "x") }
    odd.push(letters.join(""))
    for at in 1..ranks.size {
      if ranks[at - 1] > ranks[at] and at != stray_at {
        expected.get_or_insert(before(usual[ranks[at - 1]], usual[ranks[at]]), []).push_unique(file)
      }
    }
  }

  files = odd + List.filled(38, usual.join(""))
  expect orders_in(found_in(files.map(letters => children(letters)))) == expected
}

// A usual file has a run of parts, and each of those has its own children, in one of these forms.
table Part    | forms: Str {
  single      | "0"
  optional    | "0,0,0,"
  repeated    | "0,00"
  alternating | "01,0101,010101"
  many_pairs  | "0101,010101"
  either_way  | "01,10"
}

// The children of the first part are a and b, those of the second are c and d, and so on.
fn draw_usual(edit rng: random.Rng, parts: [Part]) -> List<u8> {
  var letters = List<u8>()
  for at, part in parts {
    forms = part.forms.split(',').list()
    for digit in forms[rng.below(forms.size)].bytes {
      letters.push('a' + u8(2 * at) + (digit - '0'))
    }
  }

  letters
}

fn part_of(letter: u8) -> u8 { (letter - 'a') / 2 }

test "one odd file is blamed for just its steps back, whatever the usual files' pattern" (
  seed: u64,
) {
  var rng = random.new(seed)
  parts = List.filled_by(2 + rng.below(4), _ => Part.all[rng.below(Part.all.size)])
  var files = List.filled_by(80, _ => draw_usual(edit rng, parts))
  rng.shuffle(edit files[0])

  var expected = Map<Shape, List<Size>>()
  for at in 1..files[0].size {
    (first, second) = (files[0][at - 1], files[0][at])
    if part_of(first) > part_of(second) {
      expected[before("{Char(first)}", "{Char(second)}")] = [0]
    }
  }

  expect orders_in(found_in(files.map(letters => children(letters.utf8_lossy())))) == expected
}

// Each file is a list of parents, and each letter of those is a child. Some children are seldom
// there, and some parents have theirs shuffled.
fn draw_parents(edit rng: random.Rng) -> List<List<Text>> {
  var usual: List<Text> = ["a", "b", "c", "d", "e"]
  rng.shuffle(edit usual)
  odds = usual.map(_ => [1, 1, 2, 6, 20][rng.below(5)])
  (slip_odds, most_parents) = (2 + rng.below(30), 1 + rng.below(3))
  var files = List.filled(1 + rng.below(80), List<Text>())
  for edit file in files {
    for _ in 0..=rng.below(most_parents) {
      var letters = List<Text>()
      for at, letter in usual {
        if rng.below(odds[at]) == 0 { letters.grow_by(1 + rng.below(5) / 3 * 2, letter) }
      }

      if rng.below(slip_odds) == 0 { rng.shuffle(edit letters) }
      file.push(letters.join(""))
    }
  }

  files
}

fn count_anywhere_before(files: [List<Text>], first: Str, second: Str) -> Int {
  files.count(file => file.any(parent => parent.cut_text(first).1?.contains(second) == true))
}

test "an order that meets the rule is listed with its files, whatever else is in the pile" (
  seed: u64,
  limit: Percent,
) {
  var rng = random.new(seed)
  files = draw_parents(edit rng)
  samples = files.map(file => "<all>{file.map(parent => children(parent)).join("")}</all>")
  found = found_in(samples, limit)
  numbers = List.filled_by(files.size, at => Size(at))
  for a in "a b c d e".words() {
    for b in "a b c d e".words().filter(other => other != a) {
      direct = numbers.filter(at => files[at].any(parent => parent.contains("{b}{a}")))
      both = files.count(file => file.join("").contains(a) and file.join("").contains(b))
      if not direct.is_empty()
          and 2 * count_anywhere_before(files, a, b) > both
          and 100 * count_anywhere_before(files, b, a) <= limit * both {
        place = Place { parent: "all", name: "r" }
        expect found.has(Rarity { place, shape: before(b, a), files: direct, out_of: both })
      }
    }
  }
}
