// Remembers which files showed each fact. Files are numbered as they're added, so every list of
// them is in ascending order.
import ./counts { Tally }
import ./facts { Fact }

// The files that have an element at one place. `throughout` has, for each field, the files in which
// every such element had it.
pub type Sightings {
  pub readonly files: List<Size>,
  pub readonly by_fact: Map<Fact, List<Size>>,
  throughout: Map<Text, List<Size>>,
}

pub fn Sightings.new() -> Sightings { Sightings { files: [], by_fact: Map(), throughout: Map() } }

// `tally` counts just this file's elements.
pub fn Sightings.add(edit self, file: Size, tally: Tally) {
  require @files.last() is not some(last) or last < file

  @files.push(file)
  for fact, count in tally.by_fact {
    @by_fact.get_or_insert(fact, []).push(file)
    if fact is :has(name) and count == tally.total {
      @throughout.get_or_insert(name, []).push(file)
    }
  }
}

pub fn Sightings.showing(self, fact: Fact) -> [Size] {
  if @by_fact.get(fact) is some(files) { files } else { [] }
}

fn Sightings.never_lacking(self, name: Str) -> [Size] {
  if @throughout.get(name) is some(files) { files } else { [] }
}

// The files in which some element doesn't have this field.
pub fn Sightings.lacking(self, name: Str) -> List<Size> {
  complete = Set.of(@never_lacking(name))
  @files.filter(file => not complete.has(file))
}

// The size of `lacking`, without the time that it takes to list.
pub fn Sightings.count_lacking(self, name: Str) -> Int { @files.size - @never_lacking(name).size }

pub fn Sightings.count_having_both(self, first: Str, second: Str) -> Int {
  others = @showing(:has(second))
  var count = 0, at = 0
  for file in @showing(:has(first)) {
    while at < others.size and others[at] < file { at += 1 }
    if others.get(at) == file { count += 1 }
  }

  count
}
