// The kinds that `--kind NAME=KIND` sets, in place of those that would be learned.
import ./kinds { Kind }
import ./names { bare_name }

// The names are bare, as in zip or @fee.
pub data KindOptions { by_name: Map<Text, Kind> = Map() }

pub data BadKindOption { message: Text }

// `forced` has the names that `--code` was given.
pub fn KindOptions.parse(values: [Text], forced: [Text]) -> KindOptions {
  var by_name = Map<Text, Kind>()
  for value in values {
    (name, kind) = parse_value(value) else fail BadKindOption {
      message: "--kind {value} isn't NAME=KIND, where KIND is "
        + "boolean, integer, decimal, date, time, datetime or text",
    }

    if forced.has(name) {
      fail BadKindOption { message: "--kind {value} conflicts with --code {name}" }
    }

    earlier = by_name.get_or_insert(name, kind)
    if earlier != kind {
      fail BadKindOption { message: "--kind {value} conflicts with --kind {name}={earlier.name}" }
    }
  }

  KindOptions { by_name }
}

fn parse_value(value: Str) -> (Str, Kind)? {
  (name, word) = value.cut('=')
  kind = try Kind.from_name(try word)
  if name.is_empty() or kind == :empty { none } else { (name, kind) }
}

// `name` is a field's, with its namespace.
pub fn KindOptions.kind_for(self, name: Str) -> Kind? { @by_name.get(bare_name(name)) }
