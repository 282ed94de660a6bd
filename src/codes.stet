// Collects each field's codes, which are its different nonempty values, and decides which fields
// get a list of them.
import ./code_files {
  FilesByCode, count_with_any, files_of, files_with_any, files_with_code, gives_code, has_code,
  is_code, is_complete,
}
import ./code_options { CodeOptions, is_forced }
import ./elements { Document, Element, Field, Place }
import ./facts { ever }
import ./names { bare_name }

const longest_code = 30  // bytes
const files_per_code = 10

// Once a field has too many codes or too long a one, no later file can mend that. So its values are
// dropped, and no more are kept, unless its list is forced. `dropped` has the codes that it had
// then.
data Values {
  by_code: FilesByCode = Map(),
  is_dropped: Bool = false,
  dropped: ProofOnly<List<Text>> = proof_only([]),
}

type ByName = Map<Text, Values>

spec fn values_for(by_name: ByName, name: Text) -> Values { by_name.get(name) else Values {} }

spec fn values_at(by_place: Map<Place, ByName>, place: Place, name: Text) -> Values {
  if by_place.get(place) is some(by_name) { values_for(by_name, name) } else { Values {} }
}

spec fn are_few_and_short(codes: [Text], options: CodeOptions) -> Bool {
  codes.size <= options.max_codes and every code in codes { code.size <= 30 }
}

// Values don't pile up, and are only dropped with good reason.
spec fn Values.is_bounded(self, name: Text, options: CodeOptions) -> Bool {
  if @is_dropped {
    @by_code.is_empty()
      and @dropped.all_distinct(code => code)
      and not (is_forced(options, name) or are_few_and_short(@dropped, options))
  } else {
    is_forced(options, name) or are_few_and_short(@by_code.keys(), options)
  }
}

spec fn Values.describes(self, samples: [Document], place: Place, name: Text) -> Bool {
  if @is_dropped {
    every code in @dropped { is_code(samples, place, name, code) }
  } else {
    is_complete(@by_code, samples, place, name)
  }
}

pub type Codes {
  pub readonly options: CodeOptions,
  by_place: Map<Place, ByName> = Map(),
  pub readonly samples: ProofOnly<List<Document>> = proof_only([]),
}
  claim are_bounded(@by_place, @options)
  claim every place: Place, name: Text {
    values_at(@by_place, place, name).describes(@samples, place, name)
  }

spec fn are_bounded(by_place: Map<Place, ByName>, options: CodeOptions) -> Bool {
  every place: Place, name: Text { values_at(by_place, place, name).is_bounded(name, options) }
}

pub fn Codes.new(options: CodeOptions) -> Codes {
  claim result.samples.is_empty() and identical(result.options, options)

  Codes { options }
}

spec fn Values.known(self) -> [Text] {
  if @is_dropped { @dropped } else { @by_code.keys() }
}

// `now` is what becomes of `was`, once `file` has shown the codes that pass `is_new`.
spec fn takes_in(was: Values, now: Values, file: Int, is_new: fn(Text) -> Bool) -> Bool {
  (every code in now.known() { was.known().has(code) or is_new(code) })
    and (now.is_dropped
      or (not was.is_dropped and every code: Text {
        files = files_of(was.by_code, code)
        files_of(now.by_code, code)
          == if is_new(code) and files.last() != file { files + [file] } else { files }
      }))
}

pub fn Codes.add(edit self, file: Size, document: Document) {
  proved require file == @samples.size
  claim @samples == old @samples + [document] and identical(@options, old @options)

  add_elements(edit @by_place, file, document.elements, @options)
  @samples = proof_only(@samples + [document])
  prove every place: Place, name: Text {
    values_at(@by_place, place, name).describes(old @samples + [document], place, name)
  } by {
    still_describes(
      values_at(old @by_place, place, name),
      values_at(@by_place, place, name),
      old @samples,
      document,
      place,
      name,
    )
  }
}

fn add_elements(
  edit by_place: Map<Place, ByName>,
  file: Size,
  elements: [Element],
  options: CodeOptions,
) {
  proved require are_bounded(by_place, options)
  claim are_bounded(by_place, options)
  claim takes_in_elements(old by_place, by_place, file, elements)

  for at, element in elements {
    invariant are_bounded(by_place, options)
    invariant takes_in_elements(old by_place, by_place, file, elements[..at])

    if element.fields.all(field => field.kind == :empty) { continue }
    add_fields(edit by_place.get_or_insert(element.place, Map()), file, element.fields, options)
  }
}

spec fn takes_in_elements(
  was: Map<Place, ByName>,
  now: Map<Place, ByName>,
  file: Int,
  elements: [Element],
) -> Bool {
  every place: Place, name: Text {
    takes_in(
      values_at(was, place, name),
      values_at(now, place, name),
      file,
      code => has_code(elements, place, name, code),
    )
  }
}

fn add_fields(edit by_name: ByName, file: Size, fields: [Field], options: CodeOptions) {
  proved require every name: Text { values_for(by_name, name).is_bounded(name, options) }
  claim every name: Text { values_for(by_name, name).is_bounded(name, options) }
  claim takes_in_fields(old by_name, by_name, file, fields)

  for at, field in fields {
    invariant every name: Text { values_for(by_name, name).is_bounded(name, options) }
    invariant takes_in_fields(old by_name, by_name, file, fields[..at])

    if field.kind == :empty { continue }
    by_name.get_or_insert(field.name, Values {}).add(file, field, options)
  }
}

spec fn takes_in_fields(was: ByName, now: ByName, file: Int, fields: [Field]) -> Bool {
  every name: Text {
    takes_in(
      values_for(was, name),
      values_for(now, name),
      file,
      code => gives_code(fields, name, code),
    )
  }
}

fn Values.add(edit self, file: Size, field: Field, options: CodeOptions) {
  proved require @is_bounded(field.name, options)
  claim @is_bounded(field.name, options)
  claim takes_in(old self, self, file, code => code == field.value)

  if @is_dropped { return }

  edit files = @by_code.get_or_insert(field.value, [])
  if files.last() != file { files.push(file) }
  is_over = @by_code.size > options.max_codes or field.value.size > longest_code
  if is_over and not options.forces(field.name) {
    self = Values { is_dropped: true, dropped: proof_only(@by_code.keys()) }
  }
}

proof fn still_describes(
  was: Values,
  now: Values,
  samples: [Document],
  added: Document,
  place: Place,
  name: Text,
) {
  require was.describes(samples, place, name)
  require takes_in(was, now, samples.size, code => has_code(added.elements, place, name, code))
  claim now.describes(samples + [added], place, name)

  if not was.is_dropped { code_files.complete_means(was.by_code, samples, place, name) }
  if not now.is_dropped {
    prove every code: Text {
      files_of(now.by_code, code) == files_with_code(samples + [added], place, name, code)
    } by {
      code_files.with_code_means(samples, place, name, code)
      prove not files_of(was.by_code, code).has(samples.size)
      code_files.one_more_with_code(samples, added, place, name, code)
    }
  }
}

// Returns none if the field has no codes, or they were dropped.
pub fn Codes.kept(self, place: Place, name: Text) -> read FilesByCode? {
  claim if result is some(by_code) { is_complete(by_code, @samples, place, name) }

  values = try (try @by_place.get(place)).get(name)
  if values.is_dropped { none } else { values.by_code }
}

// They're all of a field's codes, in order.
pub spec fn are_codes(codes: [Text], samples: [Document], place: Place, name: Text) -> Bool {
  codes.strictly_sorted((a, b) => a < b)
    and every code: Text { codes.has(code) == is_code(samples, place, name, code) }
}

pub spec fn count_with_text(samples: [Document], place: Place, name: Text) -> Int {
  samples.count(sample => ever(sample.elements, place, :holds(name, :text)))
}

// They're all of a field's codes, and it has to get a list of them.
spec fn make_a_list(
  codes: [Text],
  samples: [Document],
  place: Place,
  name: Text,
  options: CodeOptions,
) -> Bool {
  files = count_with_any(samples, place, name, codes)
  is_earned = are_few_and_short(codes, options)
    and files >= 10 * codes.size
    and count_with_text(samples, place, name) * 2 > files
  not codes.is_empty()
    and are_codes(codes, samples, place, name)
    and (is_forced(options, name) or is_earned)
}

// It's the list that the field has to get, or is empty if there's none.
pub spec fn is_right_list(
  list: [Text],
  samples: [Document],
  place: Place,
  name: Text,
  options: CodeOptions,
) -> Bool {
  opaque
  if list.is_empty() {
    every codes: List<Text> { not make_a_list(codes, samples, place, name, options) }
  } else {
    make_a_list(list, samples, place, name, options)
  }
}

// Returns a field's list, which is empty if it doesn't get one. `text_files` is how many files have
// a value there whose kind is text.
pub fn Codes.list(self, place: Place, name: Text, text_files: Size) -> List<Text> {
  proved require @samples.size <= Size.max_items()
  proved require text_files == count_with_text(@samples, place, name)
  claim is_right_list(result, @samples, place, name, @options)

  spec values = values_at(@by_place, place, name)
  prove values.is_bounded(name, @options) and values.describes(@samples, place, name)
  by_code = @kept(place, name) else {
    proof nothing_to_list(values, @samples, place, name, @options)
    return []
  }

  codes = by_code.keys().sorted()
  proof code_files.complete_means(by_code, @samples, place, name)
  proof permutation_distinct(codes, by_code.keys(), code => code)
  prove are_codes(codes, @samples, place, name)
  prove every other: List<Text> {
    if are_codes(other, @samples, place, name) { identical(other, codes) }
  } by {
    same_members_sorted(other, codes, (a, b) => a < b)
  }

  files = files_with_any(by_code, codes)
  proof code_files.union_means(files, by_code, codes, @samples, place, name)
  is_earned = files.size >= files_per_code * codes.size and text_files * 2 > files.size
  if is_earned or @options.forces(name) { codes } else { [] }
}

proof fn nothing_to_list(
  values: Values,
  samples: [Document],
  place: Place,
  name: Text,
  options: CodeOptions,
) {
  require values.is_bounded(name, options), values.describes(samples, place, name)
  require values.by_code.is_empty()
  claim every codes: List<Text> { not make_a_list(codes, samples, place, name, options) } by {
    if not values.is_dropped {
      code_files.complete_means(values.by_code, samples, place, name)
      if codes.size > 0 { prove not is_code(samples, place, name, codes[0]) }
    } else if are_codes(codes, samples, place, name) {
      pigeonhole(values.dropped, code => code, codes)
    }
  }
}

// However the same samples were ordered, a field gets the same list.
pub proof fn lists_ignore_order(
  left: List<Text>,
  right: List<Text>,
  a: [Document],
  b: [Document],
  place: Place,
  name: Text,
  options: CodeOptions,
) {
  require is_permutation(a, b)
  require is_right_list(left, a, place, name, options),
    is_right_list(right, b, place, name, options)
  claim identical(left, right)

  same_verdict(left, a, b, place, name, options)
  same_verdict(right, a, b, place, name, options)
  if not left.is_empty() and not right.is_empty() {
    same_members_sorted(left, right, (x, y) => x < y)
  }
}

proof fn same_verdict(
  codes: [Text],
  a: [Document],
  b: [Document],
  place: Place,
  name: Text,
  options: CodeOptions,
) {
  require is_permutation(a, b)
  claim make_a_list(codes, a, place, name, options) == make_a_list(codes, b, place, name, options)
}

// Whether a field with this bare name has had a code, in any block and namespace.
pub fn Codes.has_field(self, bare: Str) -> Bool {
  @by_place.any((_, by_name) => by_name.any((name, _) => bare_name(name) == bare))
}
