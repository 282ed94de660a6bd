// All that's kept of the samples, and the schema's text that comes from it.
import ./codes { CodeOptions, Codes, is_code, is_right_list, lists_ignore_order }
import ./counts { Counts, order_leaves_no_trace }
import ./elements { Document, Element, Place, document_place }
import ./etree { Prefix }
import ./examples { Examples, examples_ignore_order }
import ./infer { infer, rules_ignore_order }
import ./kind_options { KindOptions, given_kind }
import ./kinds { Kind }
import ./lineups { Lineups }
import ./names { Namespaces }
import ./reader { read_schema }
import ./schema { FieldList, Schema, Slot, equal_schemas_sort_alike, kinds_allow, lists_allow }
import ./sightings { Sightings, describe_all }
import ./writer

// `samples` has the document that each of `files` names.
pub type Survey {
  pub readonly files: List<Text>,
  pub readonly counts: Counts,
  pub readonly examples: Examples,
  pub readonly codes: Codes,
  pub readonly sightings: Map<Place, Sightings>,
  pub readonly lineups: Lineups,
  prefixes: Set<Prefix>,
  pub readonly samples: ProofOnly<List<Document>> = proof_only([]),
}
  claim @files.size == @samples.size
  claim describe_all(@sightings, @samples) and @codes.samples == @samples
  claim @lineups.samples == @samples
  claim @counts.seen == elements_of(@samples) and @examples.seen == elements_of(@samples)
  claim every prefix: Prefix {
    @prefixes.has(prefix) == any sample in @samples { sample.prefixes.has(prefix) }
  }

spec fn elements_of(samples: [Document]) -> [Element] {
  samples.flat_map(sample => sample.elements)
}

pub fn Survey.new(options: CodeOptions = CodeOptions {}) -> Survey {
  claim result.files.is_empty() and result.counts.seen.is_empty()
  claim identical(result.codes.options, options)

  Survey {
    files: [],
    counts: Counts(),
    examples: Examples(),
    codes: Codes(options),
    sightings: Map(),
    lineups: Lineups(),
    prefixes: Set(),
  }
}

pub fn Survey.add(edit self, file_name: Str, document: Document) {
  claim @files == old @files + [file_name] and @samples == old @samples + [document]
  claim @counts.seen == old @counts.seen + document.elements
  claim identical(@codes.options, old @codes.options)

  in_file = Counts.of(document.elements)
  @counts.add_all(in_file)
  @samples = proof_only(@samples + [document])
  sightings.add_file(edit @sightings, @files.size, in_file, @samples)
  for at, element in document.elements {
    invariant @examples.seen == old @examples.seen + document.elements[..at]

    @examples.add(element)
  }

  @codes.add(@files.size, document)
  @lineups.add(@files.size, document)
  @prefixes.extend(document.prefixes)
  @files.push(file_name)
}

pub data Learned { schema: Schema, namespaces: Namespaces, text: Text }

// All that the text is made from. Unlike a Survey, it has no trace of the samples' order.
data Outline {
  file_count: Int,
  schema: Schema,
  commonest_root: Text,
  prefixes: List<Prefix>,
  comments: List<((Place, Text), Text)>,
}

pub fn Survey.learn(self, given: KindOptions = KindOptions {}) -> Learned {
  require @files.size > 0
  proved require given.fits(@counts.seen)
  claim every element in @counts.seen { result.schema.allows(element) }
  claim result.schema.differs_only_by_lists(@without_lists(given))
    and @has_right_lists(result.schema, given)
  claim read_schema(result.text).schema == result.schema

  @outline(given).written()
}

fn Survey.without_lists(self, given: KindOptions) -> Schema {
  claim result.sets_kinds_in(infer(@counts), given) and result.has_no_codes()
  claim if given.fits(@counts.seen) {
    every element in @counts.seen { result.allows(element) }
  }

  learned = infer(@counts).sorted()
  spec before = learned
  schema = learned.with_kinds(given)
  prove if given.fits(@counts.seen) {
    every element in @counts.seen { schema.allows(element) }
  } by {
    all_still_pass(schema, before, given, @counts.seen)
  }

  schema
}

proof fn all_still_pass(schema: Schema, learned: Schema, given: KindOptions, seen: [Element]) {
  require schema.sets_kinds_in(learned, given), given.fits(seen)
  require every element in seen { learned.allows(element) }
  claim every element in seen { schema.allows(element) } by {
    if schema.rules.get(element.place) is some(rule) {
      kinds_allow(rule, learned.rules[element.place], given, element.fields)
    }
  }
}

// A field whose kind is given has no list. Any other has the one that the rules for codes give it.
spec fn Survey.is_list_of(
  self,
  list: [Text],
  place: Place,
  name: Text,
  given: KindOptions,
) -> Bool {
  if given_kind(given, name) is none {
    is_right_list(list, @samples, place, name, @codes.options)
  } else {
    list.is_empty()
  }
}

// A field has a list exactly if the rules give it one, and that has just the samples' codes.
spec fn Survey.has_right_lists(self, schema: Schema, given: KindOptions) -> Bool {
  every place, rule in schema.rules {
    every name, slot in rule.slots {
      any list: List<Text> {
        slot.has_just_codes(list) and @is_list_of(list, place, name, given)
      }
    }
  }
}

// The same documents in any order, and under any names, give the same text byte for byte.
pub proof fn order_never_matters(a: Survey, b: Survey, given: KindOptions) {
  require is_permutation(a.samples, b.samples), a.files.size > 0
  require given.fits(a.counts.seen), given.fits(b.counts.seen)
  require identical(a.codes.options, b.codes.options)
  claim if a.learn(given) returns first {
    if b.learn(given) returns second { first.text == second.text }
  }

  same_outline(a, b, given)
}

// With kinds given, a schema has the same fields, marks and order as without. A field that's named
// has just its kind, and `empty` if it was ever so. Any other takes the same kinds and codes.
pub proof fn only_named_fields_change(
  survey: Survey,
  given: KindOptions,
  place: Place,
  name: Text,
) {
  require survey.files.size > 0, given.fits(survey.counts.seen)
  claim if survey.learn() returns usual {
    if survey.learn(given) returns changed {
      match (usual.schema.slot_at(place, name), changed.schema.slot_at(place, name)) {
        (some(was), some(now)) => differs_just_by(now, was, given_kind(given, name))
        (was, now) => was is none and now is none
      }
    }
  }

  spec no_kinds = KindOptions {}
  if survey.learn() returns usual and survey.learn(given) returns changed {
    spec seen = infer(survey.counts)
    slot_follows(survey, usual.schema, survey.without_lists(no_kinds), seen, no_kinds, place, name)
    slot_follows(survey, changed.schema, survey.without_lists(given), seen, given, place, name)
    if seen.slot_at(place, name) is some(inferred)
        and usual.schema.slot_at(place, name) is some(was)
        and changed.schema.slot_at(place, name) is some(now) {
      slots_differ(survey, now, was, inferred, place, name, given_kind(given, name))
    }
  }
}

spec fn differs_just_by(now: Slot, was: Slot, given: Kind?) -> Bool {
  now.has_marks_of(was) and match given {
    some(kind) => now.codes.is_empty() and now.has_given_kind(was, kind)
    none => (every kind: Kind { now.kinds.has(kind) == was.kinds.has(kind) })
      and every code: Text { now.codes.has(code) == was.codes.has(code) }
  }
}

// `slot` is what becomes of `inferred`, once it has its given kind or its list.
spec fn Survey.follows(
  self,
  slot: Slot,
  inferred: Slot,
  place: Place,
  name: Text,
  given: Kind?,
) -> Bool {
  opaque
  slot.has_marks_of(inferred) and match given {
    some(kind) => slot.codes.is_empty() and slot.has_given_kind(inferred, kind)
    none => (every kind: Kind {
      slot.kinds.has(kind)
        == (inferred.kinds.has(kind) and (slot.codes.is_empty() or kind == :empty))
    })
      and any list: List<Text> {
        slot.has_just_codes(list) and is_right_list(list, @samples, place, name, @codes.options)
      }
  }
}

proof fn slot_follows(
  survey: Survey,
  schema: Schema,
  plain: Schema,
  seen: Schema,
  given: KindOptions,
  place: Place,
  name: Text,
) {
  require schema.differs_only_by_lists(plain), plain.sets_kinds_in(seen, given)
  require survey.has_right_lists(schema, given)
  claim (schema.slot_at(place, name) is none) == (seen.slot_at(place, name) is none)
  claim if schema.slot_at(place, name) is some(slot)
      and seen.slot_at(place, name) is some(inferred) {
    survey.follows(slot, inferred, place, name, given_kind(given, name))
  }
}

proof fn slots_differ(
  survey: Survey,
  now: Slot,
  was: Slot,
  inferred: Slot,
  place: Place,
  name: Text,
  given: Kind?,
) {
  require survey.follows(now, inferred, place, name, given)
  require survey.follows(was, inferred, place, name, none)
  claim differs_just_by(now, was, given)
}

fn Outline.written(take self) -> Learned {
  claim identical(result.schema, old @schema)
  claim read_schema(result.text).schema == result.schema

  names = @schema.rules.values().flat_map(rule => rule.slots.keys())
  namespaces = Namespaces.choose(@commonest_root, names, @prefixes)
  comments = Map.of_pairs(@comments)
  body = writer.write(@schema, namespaces, (place, name) => comments[(place, name)])
  text = "# Learned from {@file_count.with_noun("file", "files")}.\n{body}"

  // `check` only sees the text, so a slip in writing or reading it mustn't get as far as a file.
  saved = read_schema(text) catch _ { panic("the schema's text can't be read back") }
  if saved.schema != @schema { panic("the schema's text doesn't say what was learned") }
  Learned { schema: @schema, namespaces, text }
}

fn Survey.outline(self, given: KindOptions) -> Outline {
  proved require given.fits(@counts.seen)
  claim every element in @counts.seen { result.schema.allows(element) }
  claim result.schema.differs_only_by_lists(@without_lists(given))
    and @has_right_lists(result.schema, given)

  plain = @without_lists(given)
  roots = plain.rules[document_place].slots.keys()
  commonest_root = commonest(@root_counts(roots))
  fields = fields_of(plain)
  lists = @lists(fields, given)
  comments = @comments(lists)
  spec before = plain
  schema = plain.with_lists(lists)
  proof lists_are_right(self, schema, before, fields, lists, given)
  prove every element in @counts.seen { schema.allows(element) } by {
    still_passes(self, schema, before, element, given)
  }

  Outline {
    file_count: @files.size,
    schema,
    commonest_root,
    prefixes: @prefixes.keys().sorted(),
    comments,
  }
}

fn Survey.root_counts(self, roots: [Text]) -> List<(Text, Int)> {
  tally = @counts.tallies[document_place]
  roots.map(root => (root, tally.count(:has(root))))
}

fn commonest(roots: [(Text, Int)]) -> Text {
  (root, _) = roots.max_by(((_, count)) => count) else panic("every file has a root")
  root
}

spec fn are_fields_of(fields: [(Place, Text)], schema: Schema) -> Bool {
  every place, rule in schema.rules {
    every name, _ in rule.slots { fields.has((place, name)) }
  }
}

fn fields_of(schema: Schema) -> List<(Place, Text)> {
  claim are_fields_of(result, schema)

  var fields = List<(Place, Text)>()
  for place, rule in schema.rules {
    invariant every done, its in schema.rules {
      _rest.has(done) or every name, _ in its.slots { fields.has((done, name)) }
    }

    fields.append(rule.slots.keys().map(name => (place, name)))
  }

  fields
}

spec fn Survey.are_lists_of(
  self,
  lists: [FieldList],
  fields: [(Place, Text)],
  given: KindOptions,
) -> Bool {
  lists.size == fields.size and every at, list in lists {
    (list.place, list.name) == fields[at] and @is_list_of(list.codes, list.place, list.name, given)
  }
}

fn Survey.lists(self, fields: [(Place, Text)], given: KindOptions) -> List<FieldList> {
  claim @are_lists_of(result, fields, given)

  fields.map(((place, name)) => FieldList { place, name, codes: @list(place, name, given) })
}

fn Survey.list(self, place: Place, name: Text, given: KindOptions) -> List<Text> {
  claim @is_list_of(result, place, name, given)

  if given.kind_for(name) is not none { return [] }
  seen = @sightings[place]
  proof sightings.showing_counted(@samples, place, :holds(name, :text))
  @codes.list(place, name, seen.showing(:holds(name, :text)).size)
}

fn Survey.comments(self, fields: [FieldList]) -> List<((Place, Text), Text)> {
  claim result.size == fields.size
  claim every at, field in fields {
    @comment(field) returns _ and result[at] == ((field.place, field.name), @comment(field))
  }

  fields.map(field => ((field.place, field.name), @comment(field)))
}

fn Survey.comment(self, field: FieldList) -> Text {
  FieldList { place, name, codes } = field
  var remarks = List<Text>()
  tally = @counts.tallies[place]
  count = tally.count(:has(name))
  if count < tally.total {
    remarks.push("in {count.with_commas()} of {tally.total.with_commas()}")
  }

  values = @examples.quoted(place, name, Kind.all)
  if not values.is_empty() and codes.is_empty() { remarks.push("e.g. {values.join(", ")}") }

  remarks.join(", ")
}

proof fn lists_are_right(
  survey: Survey,
  schema: Schema,
  plain: Schema,
  fields: List<(Place, Text)>,
  lists: List<FieldList>,
  given: KindOptions,
) {
  require are_fields_of(fields, plain), survey.are_lists_of(lists, fields, given)
  require schema.differs_only_by_lists(plain), schema.takes_codes_from(lists)
  claim survey.has_right_lists(schema, given)

  prove are_fields_of(fields, schema)
}

proof fn still_passes(
  survey: Survey,
  schema: Schema,
  plain: Schema,
  element: Element,
  given: KindOptions,
) {
  require survey.counts.seen.has(element), plain.allows(element), plain.has_no_codes()
  require schema.differs_only_by_lists(plain), survey.has_right_lists(schema, given)
  claim schema.allows(element)

  prove any sample in survey.samples { sample.elements.has(element) }
  prove every field in element.fields {
    field.kind == :empty or is_code(survey.samples, element.place, field.name, field.value)
  }

  if schema.rules.get(element.place) is some(rule) {
    lists_allow(rule, plain.rules[element.place], element.fields)
  }
}

proof fn same_lists(a: Survey, b: Survey, fields: [(Place, Text)], given: KindOptions) {
  require is_permutation(a.samples, b.samples), identical(a.codes.options, b.codes.options)
  claim if a.lists(fields, given) returns first {
    if b.lists(fields, given) returns second { identical(first, second) }
  }

  if a.lists(fields, given) returns left and b.lists(fields, given) returns right {
    prove every at, field in fields { identical(left[at].codes, right[at].codes) } by {
      if given_kind(given, field.1) is none {
        lists_ignore_order(
          left[at].codes,
          right[at].codes,
          a.samples,
          b.samples,
          field.0,
          field.1,
          a.codes.options,
        )
      }
    }
  }
}

proof fn same_outline(a: Survey, b: Survey, given: KindOptions) {
  require is_permutation(a.samples, b.samples), identical(a.codes.options, b.codes.options)
  require given.fits(a.counts.seen), given.fits(b.counts.seen)
  claim if a.outline(given) returns first {
    if b.outline(given) returns second { identical(first, second) }
  }

  same_elements(a.samples, b.samples)
  same_prefixes(a, b)
  if a.outline(given) returns _ and b.outline(given) returns _ {
    spec left = infer(a.counts)
    spec right = infer(b.counts)
    prove every place: Place { identical(left.rules.get(place), right.rules.get(place)) } by {
      rules_ignore_order(a.counts, b.counts, place)
    }

    equal_schemas_sort_alike(left, right)
    spec plain = a.without_lists(given)
    prove identical(plain, b.without_lists(given))
    same_lists(a, b, fields_of(plain), given)
    same_comments(a, b, a.lists(fields_of(plain), given))
    same_root_counts(a, b, plain.rules[document_place].slots.keys())
  }
}

proof fn same_elements(a: [Document], b: [Document]) {
  require is_permutation(a, b)
  claim is_permutation(elements_of(a), elements_of(b))

  prove every element: Element {
    elements_of(a).count_of(element) == elements_of(b).count_of(element)
  } by {
    // An element's count is a sum over the samples, and a sum is the same in any order.
    counted_by_sample(a, element)
    counted_by_sample(b, element)
    permutation_sum(a, b, sample => sample.elements.count_of(element))
  }
}

proof fn counted_by_sample(samples: [Document], element: Element) {
  claim elements_of(samples).count_of(element)
    == samples.sum(sample => sample.elements.count_of(element))
}

proof fn same_prefixes(a: Survey, b: Survey) {
  require is_permutation(a.samples, b.samples)

  spec left = a.prefixes.keys().sorted()
  spec right = b.prefixes.keys().sorted()
  claim identical(left, right)

  permutation_has_same_items(a.samples, b.samples)
  prove every prefix: Prefix { a.prefixes.has(prefix) == b.prefixes.has(prefix) }
  permutation_distinct(left, a.prefixes.keys(), prefix => prefix)
  permutation_distinct(right, b.prefixes.keys(), prefix => prefix)
  same_members_sorted(left, right, (x, y) => x < y)
}

proof fn same_root_counts(a: Survey, b: Survey, roots: [Text]) {
  require is_permutation(a.counts.seen, b.counts.seen)
  claim if a.root_counts(roots) returns first {
    if b.root_counts(roots) returns second { identical(first, second) }
  }

  order_leaves_no_trace(a.counts, b.counts, document_place)
}

proof fn same_comments(a: Survey, b: Survey, fields: [FieldList]) {
  require is_permutation(a.counts.seen, b.counts.seen)
  claim if a.comments(fields) returns first {
    if b.comments(fields) returns second { identical(first, second) }
  }

  prove every field in fields {
    if a.comment(field) returns first {
      if b.comment(field) returns second { first == second }
    }
  } by {
    order_leaves_no_trace(a.counts, b.counts, field.place)
    examples_ignore_order(a.examples, b.examples, field.place, field.name, Kind.all)
  }
}
