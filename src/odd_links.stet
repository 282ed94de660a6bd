// A heuristic that picks out the links that go against the usual order of an `any order` group.
// rare_orders.stet says why it's needed. Each link and member here is counted in files.
import ./order { Link, Member, arrange, cycles_in_order }
import ./rarity { Percent, is_rare }
import ./sightings { Sightings }

// Returns the rare links that go against a group's usual order, and that its common links don't
// excuse. That order is worked out again by files, so that one huge file can't set it.
// `having_both` has, for each link, how many files have both of its children.
pub fn odd_links(links: [Link], having_both: [Int], seen: Sightings, limit: Percent) -> List<Link> {
  // A group is a cycle, so each of its members begins some link.
  names = Set.of(links.map(link => link.first)).keys()
  in_group = count_files(links, seen)

  // A rare child's links may be in every file that has it, so they're weighed against all of the
  // group's files. Otherwise one b x a would outvote any number of a b.
  members = names.map(name => {
    having = seen.showing(:has(name)).size
    Member { name, count: if is_rare(having, in_group, limit) { in_group } else { having } }
  })

  var common = List<Link>()
  for at, link in links {
    if not is_rare(link.count, having_both[at], limit) { common.push(link) }
  }

  // The common links settle the usual order, and all the links only vote on what they leave open.
  voted = arrange(members, links).keys()
  var steps = Map<Text, Size>()
  for step, cycle in cycles_in_order(voted, without_strays(common, in_group, seen, limit)) {
    for name in cycle { steps[name] = step }
  }

  common_set = Set.of(common)
  odd = links.filter(link => not common_set.has(link) and steps[link.first] > steps[link.second])

  // If many children come in no order at all, every link is rare, and no file is to blame.
  if count_files(odd, seen) * 2 >= in_group { [] } else { odd }
}

// A link counts as common if too few files have both of its children for it to be rare. While such
// links come from only a rare few files in all, they don't excuse other files' mistakes.
fn without_strays(common: [Link], in_group: Int, seen: Sightings, limit: Percent) -> List<Link> {
  strays = common.filter(link => is_rare(link.count, in_group, limit))
  if not is_rare(count_files(strays, seen), in_group, limit) { return common }
  common.filter(link => not is_rare(link.count, in_group, limit))
}

fn count_files(links: [Link], seen: Sightings) -> Int {
  var files = Set<Size>()
  for link in links {
    files.extend(seen.showing(:precedes(link.first, link.second)))
  }

  files.size
}
