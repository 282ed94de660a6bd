// Each word is one element, and each letter a child. A step of several is shown in brackets.
fn arranged(samples: Str) -> Text {
  var members = Map<Text, Int>(), links = Map<(Text, Text), Int>()
  for word in samples.words() {
    names = word.char_list().map(letter => "{letter}")
    for name in Set.of(names) { members.increment(name) }
    for i in 1..names.size {
      if names[i - 1] != names[i] { links.increment((names[i - 1], names[i])) }
    }
  }

  steps = arrange(
    members.keys().sorted().map(name => Member { name, count: members[name] }),
    links.map((pair, count) => Link { first: pair.0, second: pair.1, count }),
  )

  var shown = ""
  for group in steps.keys().chunks_by(name => steps[name]) {
    shown.add(if group.size == 1 { group[0] } else { "[{group.join("")}]" })
  }

  shown
}

test arranged {
  ""               => ""
  "zyx"            => "zyx"
  "zx zy yx"       => "zyx"
  "b a c"          => "abc"
  "zababy"         => "z[ab]y"
  "zyxw zyxw zxyw" => "z[yx]w"
  "zyxw zyxw yxwz" => "[zyxw]"
  "ab bc ca"       => "[abc]"
  "ab ba xy yx bx" => "[ab][xy]"
}

test "a child that only ever follows a group stays out of it" {
  expect arranged("ab ba bc c c c c c c") == "[ab]c"
}

test "a child that's seldom there keeps its usual place, despite a mistake" {
  expect arranged("zb ".repeat(100) + "zxb ".repeat(5) + "zbx") == "z[xb]"
  expect arranged("zyw ".repeat(100) + "ywz ".repeat(3) + "zyaw") == "[zyaw]"
}

type Letter = a | b | c | d | e

test "two children share a step only if each can lead to the other" (words: List<List<Letter>>) {
  var leads = Set<(Letter, Letter)>()
  for word in words {
    for i in 1..word.size { leads.add((word[i - 1], word[i])) }
  }

  for via in Letter.all {
    for from in Letter.all {
      for to in Letter.all {
        if leads.has((from, via)) and leads.has((via, to)) { leads.add((from, to)) }
      }
    }
  }

  shown = arranged(words.map(word => word.map(letter => letter.name).join("")).join(" "))
  groups = shown.split('[').filter_map(part => if part.has(']') { part.cut(']').0 } else { none })
  for x in Letter.all {
    for y in Letter.all.filter(other => other != x) {
      is_shared = groups.any(group => group.contains(x.name) and group.contains(y.name))
      expect is_shared == (leads.has((x, y)) and leads.has((y, x)))
    }
  }
}
