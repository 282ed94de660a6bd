// The kinds that `--kind NAME=KIND` sets, in place of those that would be learned.
import ./counts { Counts }
import ./elements { Place }
import ./kinds { Kind, accepts }
import ./names { bare_name }

// The names are bare, as in zip or @fee.
pub data KindOptions { by_name: Map<Text, Kind> = Map() }

pub data BadKindOption { message: Text }

// `forced` has the names that `--code` was given.
pub fn KindOptions.parse(values: [Text], forced: [Text]) -> KindOptions {
  var by_name = Map<Text, Kind>()
  for value in values {
    (name, kind) = parse_value(value) else fail BadKindOption {
      message: "--kind {value} isn't NAME=KIND, where KIND is "
        + "boolean, integer, decimal, date, time, datetime or text",
    }

    if forced.has(name) {
      fail BadKindOption { message: "--kind {value} conflicts with --code {name}" }
    }

    earlier = by_name.get_or_insert(name, kind)
    if earlier != kind {
      fail BadKindOption { message: "--kind {value} conflicts with --kind {name}={earlier.name}" }
    }
  }

  KindOptions { by_name }
}

fn parse_value(value: Str) -> (Str, Kind)? {
  (name, word) = value.cut('=')
  kind = try Kind.from_name(try word)
  if name.is_empty() or kind == :empty { none } else { (name, kind) }
}

// `name` is a field's, with its namespace.
pub fn KindOptions.kind_for(self, name: Str) -> Kind? {
  if @by_name.is_empty() { none } else { @by_name.get(bare_name(name)) }
}

// The options whose names match no field, spelled as they were given.
pub fn KindOptions.unmatched(self, counts: Counts) -> List<Text> {
  var left = copy @by_name
  for _, tally in counts.tallies {
    if left.is_empty() { break }
    for fact, _ in tally.by_fact {
      if fact is :has(name) { _ = left.swap_remove(bare_name(name)) }
    }
  }

  @by_name.filter_map((name, kind) => if left.has(name) { "{name}={kind.name}" } else { none })
}

// Some sample has a value here of the kind `found`, which wouldn't pass as the kind `given`.
pub data Misfit { place: Place, name: Text, found: Kind, given: Kind }

// An empty value is no misfit, since its line keeps `empty`.
pub fn KindOptions.misfits(self, counts: Counts) -> List<Misfit> {
  var misfits = List<Misfit>()
  for place, tally in counts.tallies {
    for fact, _ in tally.by_fact {
      :holds(name, found) = fact else continue
      given = @kind_for(name) else continue
      if found != :empty and not accepts(given, found) {
        misfits.push(Misfit { place, name, found, given })
      }
    }
  }

  misfits.sorted_by(misfit => (misfit.place, misfit.name, Int(misfit.found)))
}
