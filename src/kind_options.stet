// The kinds that `--kind NAME=KIND` forces, in place of those that would be learned.
import ./code_options { CodeOptions }
import ./counts { Counts, Tally, tally_means }
import ./elements { Element, Place }
import ./facts { Fact, ever }
import ./kinds { Kind, accepts }
import ./names { bare_name }

// `forced` has the kind for each bare name, such as zip or @fee.
pub data KindOptions { forced: Map<Text, Kind> = Map() }

pub data BadKindOption { message: Text }

pub fn KindOptions.parse(values: [Text], code_options: CodeOptions) -> KindOptions {
  var forced = Map<Text, Kind>()
  for value in values {
    (name, kind) = parse_value(value) else fail BadKindOption {
      message: "--kind {value} isn't NAME=KIND, where KIND is "
        + "boolean, integer, decimal, date, time, datetime or text",
    }

    if code_options.forced.has(name) {
      fail BadKindOption { message: "--kind {value} conflicts with --code {name}" }
    }

    earlier = forced.get_or_insert(name, kind)
    if earlier != kind {
      fail BadKindOption { message: "--kind {value} conflicts with --kind {name}={earlier.name}" }
    }
  }

  KindOptions { forced }
}

fn parse_value(value: Str) -> (Str, Kind)? {
  (name, word) = value.cut('=')
  kind = try Kind.from_name(try word)
  if name.is_empty() or kind == :empty { none } else { (name, kind) }
}

// `name` is a field's, with its namespace.
pub fn KindOptions.kind_for(self, name: Str) -> Kind? {
  if @forced.is_empty() { none } else { @forced.get(bare_name(name)) }
}

pub spec fn forced_kind(options: KindOptions, name: Text) -> Kind? {
  opaque
  if options.kind_for(name) returns _ { options.kind_for(name) } else { none }
}

pub spec fn KindOptions.suits(self, name: Text, found: Kind) -> Bool {
  if forced_kind(self, name) is some(forced) { found == :empty or accepts(forced, found) }
}

// Each value that was seen is empty, or passes as its field's forced kind, if there is one.
pub spec fn KindOptions.fits(self, seen: [Element]) -> Bool {
  every element in seen {
    every field in element.fields { @suits(field.name, field.kind) }
  }
}

// The options whose names match no field, spelled as they were given.
pub fn KindOptions.unmatched(self, counts: Counts) -> List<Text> {
  var left = copy @forced
  for _, tally in counts.tallies {
    if left.is_empty() { break }
    for fact, _ in tally.by_fact {
      if fact is :has(name) { _ = left.swap_remove(bare_name(name)) }
    }
  }

  @forced.filter_map((name, kind) => if left.has(name) { "{name}={kind.name}" } else { none })
}

// Some sample has a value here of the kind `found`, which wouldn't pass as the kind `forced`.
pub data Misfit { place: Place, name: Text, found: Kind, forced: Kind }

// An empty value is no misfit, since its line keeps `empty`.
pub fn KindOptions.misfits(self, counts: Counts) -> List<Misfit> {
  claim result.is_empty() == @fits(counts.seen)

  var misfits = List<Misfit>()
  for place, tally in counts.tallies {
    invariant misfits.is_empty()
      == every done, its in counts.tallies { _rest.has(done) or @suits_all(its) }

    misfits.append(@misfits_at(place, tally))
  }

  proof fits_means(self, counts)
  misfits.sorted_by(misfit => (misfit.place, misfit.name, Int(misfit.found)))
}

fn KindOptions.misfits_at(self, place: Place, tally: Tally) -> List<Misfit> {
  claim result.is_empty() == @suits_all(tally)

  var misfits = List<Misfit>()
  for fact, _ in tally.by_fact {
    :holds(name, found) = fact else continue
    forced = @kind_for(name) else continue
    if found != :empty and not accepts(forced, found) {
      misfits.push(Misfit { place, name, found, forced })
    }
  }

  misfits
}

spec fn KindOptions.suits_all(self, tally: Tally) -> Bool {
  every fact, _ in tally.by_fact {
    if fact is :holds(name, found) { @suits(name, found) }
  }
}

proof fn fits_means(options: KindOptions, counts: Counts) {
  claim options.fits(counts.seen) == every _, tally in counts.tallies { options.suits_all(tally) }

  prove every place, tally in counts.tallies {
    every fact: Fact { tally.by_fact.has(fact) == ever(counts.seen, place, fact) }
  } by {
    tally_means(counts, place)
  }

  prove every element in counts.seen {
    every field in element.fields {
      counts.tallies.get(element.place) is some(tally)
        and tally.by_fact.has(:holds(field.name, field.kind))
    }
  }
}
