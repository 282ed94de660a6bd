type Letter = a | b | c | d

// Each file is a list of <i> elements, and each of those is a list of children.
type Pile = List<List<List<Letter>>> where it.size <= 8

fn xml_of(file: [List<Letter>]) -> Text {
  parents = file.map(letters => "<i a=''>{letters.map(letter => "<{letter.name}/>").join("")}</i>")

  // The same children in another place count for nothing.
  "<r>{parents.join("")}<j><d/><c/><b/><a/><b/><c/><d/></j></r>"
}

test "an order is in just as many files as a plain search finds" (pile: Pile) {
  var lineups = Lineups()
  for number, file in pile { lineups.add(number, Document.parse(xml_of(file))) }

  index = LineupIndex.of(lineups, Place { parent: "r", name: "i" })
  for first in Letter.all {
    for second in Letter.all.filter(other => other != first) {
      count = pile.count(file => file.any(letters => {
        letters.find(first) is some(at) and letters[at..].has(second)
      }))

      for most in 0..=pile.size {
        expect index.is_in_more_than(first.name, second.name, most) == (count > most)
      }
    }
  }
}
