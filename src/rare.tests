import random
import ./code_options { CodeOptions }
import ./helpers { pile_of, survey_of }
import ./kinds { Kind }

pub fn found_in(
  samples: [Text],
  limit: Percent = 5,
  options: CodeOptions = CodeOptions {},
) -> List<Rarity> {
  survey = survey_of(samples, options)
  rarities(survey.learn().schema, survey, limit)
}

// Returns each rare shape, its files and how many could have had it. `pile_of` makes the samples.
pub fn found_among(
  groups: [(Size, Text)],
  to_xml: fn(Str) -> Text,
) -> List<(Shape, List<Size>, Int)> {
  found_in(pile_of(groups, to_xml)).map(rarity => (rarity.shape, rarity.files, rarity.out_of))
}

// An element below the root, and the name and kind of each of its attributes and children.
data Parent { tag: Text, names: List<Text>, kinds: List<Kind> }

table value_of(kind: Kind) -> Str {
  :empty    => ""
  :boolean  => "true"
  :integer  => "1"
  :decimal  => "1.5"
  :date     => "2026-12-31"
  :time     => "09:30"
  :datetime => "2026-12-31T09:30"
  :text     => "n/a"
}

const field_names: List<Text> = ["@k", "d", "c", "b", "a"]

// Each pile has its own habits, which its files break now and then.
fn draw_files(edit rng: random.Rng) -> List<List<Parent>> {
  usual_kinds = field_names.map(_ => Kind.all[rng.below(Kind.all.size)])
  usual_counts = field_names.map(_ => min(rng.below(5), 1))
  slip_odds = 5 + rng.below(30)
  var files = List.filled(1 + rng.below(30), List<Parent>())
  for edit file in files {
    for _ in 0..rng.below(4) {
      var fields = List<(Text, Kind)>()
      for at, name in field_names {
        count = if rng.below(slip_odds) == 0 { rng.below(3) } else { usual_counts[at] }
        for _ in 0..if name == "@k" { min(count, 1) } else { count } {
          any_kind = Kind.all[rng.below(Kind.all.size)]
          fields.push((name, if rng.below(slip_odds) == 0 { any_kind } else { usual_kinds[at] }))
        }
      }

      if rng.below(slip_odds) < 2 { rng.shuffle(edit fields) }
      fields.sort_by(field => field.0 != "@k")
      tag = ["i", "j"][rng.below(2)]
      file.push(Parent {
        tag,
        names: fields.map(field => field.0),
        kinds: fields.map(field => field.1),
      })
    }
  }

  files
}

fn xml_of(file: [Parent]) -> Text {
  var xml = ""
  for parent in file {
    var attribute = "", inner = ""
    for at, name in parent.names {
      value = value_of(parent.kinds[at])
      if name == "@k" { attribute = " k='{value}'" } else { inner.add("<{name}>{value}</{name}>") }
    }

    xml.add("<{parent.tag}{attribute}>{inner}</{parent.tag}>")
  }

  "<r>{xml}</r>"
}

fn Parent.has_shape(self, shape: Shape) -> Bool {
  indexes = List.filled_by(@names.size, at => at)
  match shape {
    :missing(name) => not @names.has(name)
    :shows(:has(name)) => @names.has(name)
    :shows(:repeats(name)) => @names.count(other => other == name) > 1
    :shows(:holds(name, kind)) => indexes.any(at => @names[at] == name and @kinds[at] == kind)
    :shows(:precedes(first, second)) => @names.join("").contains(first + second)
    :has_value(name, code) => indexes.any(at => @names[at] == name and value_of(@kinds[at]) == code)
  }
}

// Searches every file for a shape, and for the chance to have had it, as NOTES.md describes them.
fn search(files: [List<Parent>], tag: Str, shape: Shape) -> Rarity {
  needed: List<Text> = match shape {
    :missing(_) | :shows(:has(_)) => []
    :shows(:repeats(name)) | :shows(:holds(name, _)) | :has_value(name, _) => [name]
    :shows(:precedes(first, second)) => [first, second]
  }

  var found = Rarity { place: Place { parent: "r", name: tag }, shape, files: [], out_of: 0 }
  for number, file in files {
    parents = file.filter(parent => parent.tag == tag)
    has_needed = needed.all(name => parents.any(parent => parent.names.has(name)))
    if has_needed and not parents.is_empty() { found.out_of += 1 }
    if parents.any(parent => parent.has_shape(shape)) { found.files.push(number) }
  }

  found
}

fn Rarity.is_usual(self, limit: Int) -> Bool { @files.size * 100 > @out_of * limit }

// All the rare shapes but the orders.
fn plain_rarities(files: [List<Parent>], tag: Str, limit: Int) -> List<Rarity> {
  var candidates = List<Shape>()
  for name in field_names {
    candidates.append([:missing(name), :shows(:has(name)), :shows(:repeats(name))])
    usual = Kind.all.filter(kind => search(files, tag, :shows(:holds(name, kind))).is_usual(limit))
    for kind in Kind.all {
      if kind == :integer and usual.has(:decimal) { continue }
      if kind != :empty and usual.has(:text) { continue }
      candidates.push(:shows(:holds(name, kind)))
    }
  }

  others = candidates
    .map(shape => search(files, tag, shape))
    .filter(found => not found.files.is_empty() and not found.is_usual(limit))
  others + field_names.flat_map(name => plain_codes(files, tag, name, others, limit))
}

fn files_in(found: [Rarity]) -> Int { Set.of(found.flat_map(rarity => rarity.files)).size }

// In these piles each kind has just one value, so the files with a code are those with its kind.
fn plain_codes(
  files: [List<Parent>],
  tag: Str,
  name: Str,
  others: [Rarity],
  limit: Int,
) -> List<Rarity> {
  kinds = Kind.all.filter(kind => kind != :empty)
  held = kinds
    .map(kind => search(files, tag, :shows(:holds(name, kind))))
    .filter(found => not found.files.is_empty())
  with_text = search(files, tag, :shows(:holds(name, :text))).files.size
  if files_in(held) < 10 * held.size or 2 * with_text <= files_in(held) { return [] }

  var rare = List<Rarity>()
  for found in held {
    tail = held.filter(other => other.files.size <= found.files.size)
    if others.has(found) or files_in(tail) * 100 > found.out_of * limit { continue }
    :shows(:holds(_, kind)) = found.shape else panic("only kinds were searched for")
    rare.push(search(files, tag, :has_value(name, value_of(kind))))
  }

  rare
}

test "every sort of shape is listed with the files that a plain search finds" (
  seed: u64,
  limit: Percent,
) {
  var rng = random.new(seed)
  files = draw_files(edit rng)
  found =
    found_in(files.map(file => xml_of(file)), limit).filter(rarity => rarity.place.parent == "r")
  expect found.map(rarity => rarity.files.size).is_sorted() and Set.of(found).size == found.size
  for rarity in found {
    expect rarity == search(files, rarity.place.name, rarity.shape) and not rarity.is_usual(limit)
  }

  expect Set.of(found.filter(rarity => rarity.shape is not :shows(:precedes(_, _))))
    == Set.of(plain_rarities(files, "i", limit) + plain_rarities(files, "j", limit))
}

test "the same files are blamed in whatever order they're read" (seed: u64, limit: Percent) {
  var rng = random.new(seed)
  samples = draw_files(edit rng).map(file => xml_of(file))
  var numbers = List.filled_by(samples.size, number => Size(number))
  rng.shuffle(edit numbers)

  var found = found_in(numbers.map(number => samples[number]), limit)
  for edit rarity in found {
    rarity.files = rarity.files.map(file => numbers[file]).sorted()
  }

  expect found == found_in(samples, limit)
}
