// Collects each field's codes, which are its different nonempty values, and decides which fields
// get a list of them.
import ./elements { Element, Field, Place }
import ./names { bare_name }

const longest_code = 30  // bytes
const files_per_code = 10

pub const default_max_codes = 20

pub type MaxCodes = Int where 0 <= it <= 1000

// `forced` has the bare names of the fields that get a list, whatever their codes are.
pub data CodeOptions { max_codes: MaxCodes = default_max_codes, forced: Set<Text> = Set() }

fn CodeOptions.forces(self, name: Str) -> Bool { @forced.has(bare_name(name)) }

// For each of a field's codes, the files that have it, in ascending order.
pub type FilesByCode = Map<Text, List<Size>>

// Once a field has too many codes or too long a one, no later file can mend that. So its values are
// dropped, and no more are kept, unless its list is forced.
data Values { by_code: FilesByCode = Map(), is_dropped: Bool = false }

pub type Codes {
  pub readonly options: CodeOptions,
  by_place: Map<Place, Map<Text, Values>> = Map(),
}

pub fn Codes.new(options: CodeOptions) -> Codes { Codes { options } }

// Files have to be added in ascending order.
pub fn Codes.add(edit self, file: Size, element: Element) {
  if element.fields.all(field => field.kind == :empty) { return }

  edit by_name = @by_place.get_or_insert(element.place, Map())
  for field in element.fields {
    if field.kind == :empty { continue }
    by_name.get_or_insert(field.name, Values {}).add(file, field, @options)
  }
}

fn Values.add(edit self, file: Size, field: Field, options: CodeOptions) {
  if @is_dropped { return }

  edit files = @by_code.get_or_insert(field.value, [])
  if files.last() != file { files.push(file) }
  is_over = @by_code.size > options.max_codes or field.value.size > longest_code
  if is_over and not options.forces(field.name) { self = Values { is_dropped: true } }
}

// Returns none if the field has no codes, or they were dropped.
pub fn Codes.kept(self, place: Place, name: Str) -> read FilesByCode? {
  values = try (try @by_place.get(place)).get(name)
  if values.is_dropped { none } else { values.by_code }
}

// Returns a field's list, which is empty if it doesn't get one. `text_files` is how many files have
// a value there whose kind is text.
pub fn Codes.list(self, place: Place, name: Str, text_files: Size) -> List<Text> {
  by_code = @kept(place, name) else return []
  files = count_files(by_code, by_code.keys())
  if @options.forces(name) or (files >= files_per_code * by_code.size and text_files * 2 > files) {
    by_code.keys().sorted()
  } else {
    []
  }
}

// The forced names that match no field with a code.
pub fn Codes.unmatched(self) -> List<Text> {
  @options.forced.keys().filter(
    wanted => not @by_place.any((_, by_name) => by_name.any((name, _) => bare_name(name) == wanted))
  )
}

// How many files have any of these codes.
pub fn count_files(by_code: FilesByCode, codes: [Text]) -> Size {
  Set.of(codes.flat_map(code => by_code[code])).size
}
