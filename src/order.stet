// Works out the order of an element's fields from which came directly before which.
//
// A heuristic ranks the fields in their usual order. Wherever some sample went against that order,
// the fields that it jumped over then become one step, in which any order is allowed. So the
// heuristic decides how well the schema reads, but not whether the samples pass.
import graph

// A field, and how often it was there. Only the ratio of a link's count to its members' matters, so
// a caller may count elements or files, so long as it counts both in the same way.
pub data Member { name: Text, count: Int }

// How often `second` came directly after `first`.
pub data Link { first: Text, second: Text, count: Int }

// Returns each member's step, in the usual order. A step is the position of its first member.
// Members that nothing puts in order stay as they're given.
pub fn arrange(members: [Member], links: [Link]) -> Map<Text, Int> {
  claim every name: Text {
    result.has(name) == members.any(member => member.name == name)
  }

  claim every link in links {
    if result.get(link.first) is some(earlier) and result.get(link.second) is some(later) {
      earlier <= later
    }
  }

  ranks = usual_ranks(members, links)
  ranked_links = links.map(link => (ranks[link.first], ranks[link.second]))
  steps = steps_by_rank(members.size, ranked_links)
  ordered = members.sorted_by(member => ranks[member.name])

  var arranged = Map<Text, Int>()
  for at, next in ordered {
    invariant every name: Text {
      arranged.has(name) == ordered[..at].any(member => member.name == name)
    }

    invariant every name, step in arranged { step == steps[ranks[name]] }

    arranged[next.name] = steps[ranks[next.name]]
  }

  arranged
}

fn steps_by_rank(size: Size, links: [(Size, Size)]) -> List<Int> {
  require every link in links { link.0 < size and link.1 < size }
  claim result.size == size
  claim every link in links { result[link.0] <= result[link.1] }

  // For each rank, the highest rank that was seen directly before it.
  var reach = List.filled(size, 0)
  for at, link in links {
    invariant reach.size == size and every done in links[..at] { reach[done.1] >= done.0 }

    reach[link.1] = max(reach[link.1], link.0)
  }

  var steps = List<Int>(), step = 0, step_end = 0
  for rank in 0..size {
    invariant steps.size == rank and step <= rank
    invariant every i in 0..rank { steps[i] <= step and reach[i] <= step_end }

    invariant every i in 0..rank, j in 0..rank {
      if i <= j or i <= reach[j] { steps[i] <= steps[j] }
    }

    if rank > step_end { step = rank }
    step_end = max(step_end, reach[rank])
    steps.push(step)
  }

  steps
}

// Keeps each cycle's members together, so that a step takes in no more fields than it has to.
fn usual_ranks(members: [Member], links: [Link]) -> Map<Text, Size> {
  names = by_majority(members, links)
  votes = positions(names)
  positions(cycles_in_order(names, links).flat_map(cycle => cycle.sorted_by(name => votes[name])))
}

// Groups the names that lead to each other, and puts each group after all that lead to it.
// Otherwise they stay as they're given.
pub fn cycles_in_order(names: [Text], links: [Link]) -> List<List<Text>> {
  graph.strongly_connected_components(names, links.map(link => (link.second, link.first)))
}

fn positions(names: [Text]) -> Map<Text, Size> {
  var found = Map<Text, Size>()
  for position, name in names { found[name] = position }
  found
}

// Keeps choosing the member with the weakest links from those that are still to be chosen. That's a
// topological sort if the samples agree, and otherwise it sides with most of them.
fn by_majority(members: [Member], links: [Link]) -> List<Text> {
  indexes = positions(members.map(member => member.name))
  var successors = List.filled(members.size, List<(Size, Int)>())
  var objections = List.filled(members.size, 0)
  for link in links {
    (first, second) = (indexes[link.first], indexes[link.second])
    weight = strength(link, members[first], members[second])
    successors[first].push((second, weight))
    objections[second] += weight
  }

  // Objections only fall, so a member's latest entry comes out before its stale ones.
  entries = List.filled_by(members.size, index => (objections[index], index))
  var candidates = Heap.of(entries, (a, b) => a < b), chosen = Set<Text>()
  while candidates.pop((a, b) => a < b) is some((_, index)) {
    if chosen.has(members[index].name) { continue }
    chosen.add(members[index].name)
    for (next, weight) in successors[index] {
      objections[next] -= weight
      candidates.push((objections[next], next), (a, b) => a < b)
    }
  }

  chosen.keys()
}

// How often a link was seen, in millionths of how often it could have been. A plain count would let
// a few mistakes outvote a child that's seldom there.
fn strength(link: Link, first: Member, second: Member) -> Int {
  (link.count * 1_000_000).ceil_div(min(first.count, second.count))
}
