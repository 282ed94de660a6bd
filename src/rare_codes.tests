import random
import ./code_options { CodeOptions }
import ./helpers { with_values }
import ./rare { found_in }

// Each row has a file's values, between commas. The field always gets a list.
fn rare_codes_in(rows: [Text], limit: Percent) -> List<(Text, List<Size>)> {
  samples = rows.map(row => with_values(row))
  found_in(samples, limit, CodeOptions { forced: Set.of(["a"]) })
    .filter_map(rarity => if rarity.shape is :has_value(_, code) {
      (code, rarity.files)
    } else {
      none
    })
}

// The rare codes among 60 files, of which 3 are 5%. The `odd` ones come first.
fn odd_codes(odd: [Text], usual: Text) -> List<Text> {
  rare_codes_in(odd + List.filled(60 - odd.size, usual), 5).map(found => found.0)
}

test odd_codes {
  ["c", "b", "a"], "x"           => ["a", "b", "c"]
  ["d", "c", "b", "a"], "x"      => []
  ["d,c", "b,a,a"], "x"          => ["a", "b", "c", "d"]
  ["a", "a", "b"], "x"           => ["b", "a"]
  ["a", "a", "b", "b", "c"], "x" => ["c"]
  ["a", "a", "7"], "1"           => ["7"]
  ["a", "b", "c", "7"], "1"      => []
  ["a", "x", "x", "x", "x"], ""  => ["a"]
}

test "a code is listed with its files exactly if its tail is rare" (seed: u64, limit: Percent) {
  var rng = random.new(seed)
  names = List.filled_by(2 + rng.below(15), number => "c{number}")
  var files = List.filled(1 + rng.below(60), List<Text>())
  for edit file in files {
    for _ in 0..=rng.below(3) { file.push(names[rng.below(1 + rng.below(names.size))]) }
  }

  var expected = List<(Text, List<Size>)>()
  for code in names.sorted() {
    own = List.filled_by(files.size, at => Size(at)).filter(at => files[at].has(code))
    tail = names.filter(other => files.count(file => file.has(other)) <= own.size)
    together = files.count(file => file.any(other => tail.has(other)))
    if not own.is_empty() and together * 100 <= files.size * limit { expected.push((code, own)) }
  }

  expect rare_codes_in(files.map(file => file.join(",")), limit)
    == expected.sorted_by(found => found.1.size)
}
