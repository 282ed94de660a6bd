// The lists that `--code NAME` forces, and the most codes that any other list may have.
import ./codes { Codes }
import ./names { bare_name }

pub const default_max_codes = 20

pub type MaxCodes = Int where 0 <= it <= 1000

// `forced` has the bare names of the fields that get a list, whatever their codes are.
pub data CodeOptions { max_codes: MaxCodes = default_max_codes, forced: Set<Text> = Set() }

// `name` is a field's, with its namespace.
pub fn CodeOptions.forces(self, name: Str) -> Bool { @forced.has(bare_name(name)) }

pub spec fn is_forced(options: CodeOptions, name: Text) -> Bool {
  opaque
  options.forces(name) returns _ and options.forces(name)
}

// The options whose names match no field with a code.
pub fn CodeOptions.unmatched(self, codes: Codes) -> List<Text> {
  @forced.keys().filter(name => not codes.has_field(name))
}
