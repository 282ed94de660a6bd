// Counts how many elements at each place show each fact. A schema is inferred from nothing else, so
// samples needn't stay in memory, and their order leaves no trace in the numbers.
import ./elements { Element, Place }
import ./facts { Fact, ever, facts_of, invariably, shows }

// The counts for one place. `total` is how many elements were there.
pub data Tally { total: Int = 0, by_fact: Map<Fact, Int> = Map() }

pub fn Tally.count(self, fact: Fact) -> Int { @by_fact.get(fact) else 0 }

spec fn Tally.is_positive(self) -> Bool {
  @total > 0 and every _, count in @by_fact { count > 0 }
}

fn Tally.add(edit self, facts: Set<Fact>) {
  claim @total == old @total + 1
  claim every fact: Fact {
    @count(fact) == (old self).count(fact) + Int(facts.has(fact))
  }

  @total += 1
  for fact in facts { @by_fact.get_or_insert(fact, 0) += 1 }
}

fn Tally.add_all(edit self, other: Tally) {
  claim @total == old @total + other.total
  claim every fact: Fact { @count(fact) == (old self).count(fact) + other.count(fact) }

  @total += other.total
  for fact, count in other.by_fact { @by_fact.get_or_insert(fact, 0) += count }
}

// A Map remembers the order in which its keys arrived. This forgets it.
pub fn Tally.sorted(self) -> Tally {
  claim result == self

  tally_of(@total, sorted_entries(@by_fact))
}

fn sorted_entries(by_fact: Map<Fact, Int>) -> List<MapEntry<Fact, Int>> {
  by_fact.entry_list().sorted_by(entry => entry.key.sort_key())
}

fn tally_of(total: Int, entries: [MapEntry<Fact, Int>]) -> Tally {
  Tally { total, by_fact: Map.of(entries, entry => (entry.key, entry.value)) }
}

pub proof fn equal_tallies_sort_alike(a: Tally, b: Tally) {
  require a == b
  claim identical(a.sorted(), b.sorted())

  entries_sort_alike(a.by_fact, b.by_fact)
}

proof fn entries_sort_alike(a: Map<Fact, Int>, b: Map<Fact, Int>) {
  require a == b
  claim identical(sorted_entries(a), sorted_entries(b))

  permutation_of_equal_maps(a, b)
  spec left = sorted_entries(a)
  spec right = sorted_entries(b)
  permutation_distinct(right, b.entry_list(), entry => entry.key)
  prove every i in 1..right.size { right[i - 1].key != right[i].key }
  prove every i in 1..right.size { right[i - 1].key.sort_key() != right[i].key.sort_key() }
  permutation_sorted(left, right, (x, y) => x.key.sort_key() < y.key.sort_key())
}

spec fn total_in(tallies: Map<Place, Tally>, place: Place) -> Int {
  if tallies.get(place) is some(tally) { tally.total } else { 0 }
}

spec fn count_in(tallies: Map<Place, Tally>, place: Place, fact: Fact) -> Int {
  if tallies.get(place) is some(tally) { tally.count(fact) } else { 0 }
}

// `seen` is every element that was counted.
pub type Counts {
  pub readonly tallies: Map<Place, Tally> = Map(),
  pub readonly seen: ProofOnly<List<Element>> = proof_only([]),
}
  claim every place: Place {
    total_in(@tallies, place) == @seen.count(element => element.place == place)
  }
  claim every place: Place, fact: Fact {
    count_in(@tallies, place, fact)
      == @seen.count(element => element.place == place and shows(element.fields, fact))
  }
  claim every _, tally in @tallies { tally.is_positive() }

pub fn Counts.new() -> Counts {
  claim result.seen.is_empty()

  Counts {}
}

pub fn Counts.of(elements: [Element]) -> Counts {
  claim result.seen == elements

  var counts = Counts()
  for element in elements { counts.add(element) }

  counts
}

fn Counts.add(edit self, element: Element) {
  claim @seen == old @seen + [element]

  @tallies.get_or_insert(element.place, Tally {}).add(facts_of(element.fields))
  @seen = proof_only(@seen + [element])
}

pub fn Counts.add_all(edit self, other: Counts) {
  claim @seen == old @seen + other.seen

  add_tallies(edit @tallies, other.tallies)
  @seen = proof_only(@seen + other.seen)
}

fn add_tallies(edit tallies: Map<Place, Tally>, more: Map<Place, Tally>) {
  proved require every _, tally in tallies { tally.is_positive() }
  proved require every _, tally in more { tally.is_positive() }
  claim every _, tally in tallies { tally.is_positive() }
  claim every place: Place {
    total_in(tallies, place) == total_in(old tallies, place) + total_in(more, place)
  }

  claim every place: Place, fact: Fact {
    count_in(tallies, place, fact)
      == count_in(old tallies, place, fact) + count_in(more, place, fact)
  }

  for next, addition in more {
    invariant every _, tally in tallies { tally.is_positive() }
    invariant every place: Place {
      total_in(tallies, place)
        == total_in(old tallies, place) + if _rest.has(place) { 0 } else { total_in(more, place) }
    }

    invariant every place: Place, fact: Fact {
      count_in(tallies, place, fact)
        == count_in(old tallies, place, fact)
          + if _rest.has(place) { 0 } else { count_in(more, place, fact) }
    }

    tallies.get_or_insert(next, Tally {}).add_all(addition)
  }
}

pub proof fn order_leaves_no_trace(a: Counts, b: Counts, place: Place) {
  require is_permutation(a.seen, b.seen)
  claim a.tallies.get(place) == b.tallies.get(place)
}

// The counts say which facts some of a place's elements showed, and which all of them did.
pub proof fn tally_means(counts: Counts, place: Place) {
  require counts.tallies.has(place)

  spec tally = counts.tallies[place]
  claim every fact: Fact {
    tally.by_fact.has(fact) == ever(counts.seen, place, fact)
      and (tally.count(fact) == tally.total) == invariably(counts.seen, place, fact)
  }
}
