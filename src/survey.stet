// All that's kept of the samples, and the schema's text that comes from it.
import ./codes { CodeOptions, Codes }
import ./counts { Counts, order_leaves_no_trace }
import ./elements { Document, Element, Place, document_place }
import ./etree { Prefix }
import ./examples { Examples, examples_ignore_order }
import ./infer { infer, rules_ignore_order }
import ./kinds { Kind }
import ./names { Namespaces }
import ./reader { read_schema }
import ./schema { FieldList, Schema, equal_schemas_sort_alike }
import ./sightings { Sightings, describe_all }
import ./writer

// `samples` has the document that each of `files` names.
pub type Survey {
  pub readonly files: List<Text>,
  pub readonly counts: Counts,
  pub readonly examples: Examples,
  pub readonly codes: Codes,
  pub readonly sightings: Map<Place, Sightings>,
  prefixes: Set<Prefix>,
  pub readonly samples: ProofOnly<List<Document>> = proof_only([]),
}
  claim @files.size == @samples.size
  claim describe_all(@sightings, @samples)
  claim @counts.seen == elements_of(@samples) and @examples.seen == elements_of(@samples)
  claim every prefix: Prefix {
    @prefixes.has(prefix) == any sample in @samples { sample.prefixes.has(prefix) }
  }

spec fn elements_of(samples: [Document]) -> [Element] {
  samples.flat_map(sample => sample.elements)
}

pub fn Survey.new(options: CodeOptions = CodeOptions {}) -> Survey {
  claim result.files.is_empty() and result.counts.seen.is_empty()

  Survey {
    files: [],
    counts: Counts(),
    examples: Examples(),
    codes: Codes(options),
    sightings: Map(),
    prefixes: Set(),
  }
}

pub fn Survey.add(edit self, file_name: Str, document: Document) {
  claim @files == old @files + [file_name] and @samples == old @samples + [document]
  claim @counts.seen == old @counts.seen + document.elements

  in_file = Counts.of(document.elements)
  @counts.add_all(in_file)
  @samples = proof_only(@samples + [document])
  sightings.add_file(edit @sightings, @files.size, in_file, @samples)
  for at, element in document.elements {
    invariant @examples.seen == old @examples.seen + document.elements[..at]

    @examples.add(element)
    @codes.add(@files.size, element)
  }

  @prefixes.extend(document.prefixes)
  @files.push(file_name)
}

pub data Learned { schema: Schema, namespaces: Namespaces, text: Text }

// All that the text is made from. Unlike a Survey, it has no trace of the samples' order.
data Outline {
  file_count: Int,
  schema: Schema,
  commonest_root: Text,
  prefixes: List<Prefix>,
  comments: List<((Place, Text), Text)>,
}

pub fn Survey.learn(self) -> Learned {
  require @files.size > 0
  claim every element in @counts.seen { result.schema.allows(element) }
  claim result.schema
    == infer(@counts).sorted().with_lists(@lists(fields_of(infer(@counts).sorted())))
  claim read_schema(result.text).schema == result.schema

  @outline().written()
}

// The same documents in any order, and under any names, give the same text byte for byte.
pub proof fn order_never_matters(a: Survey, b: Survey) {
  require is_permutation(a.samples, b.samples), a.files.size > 0
  claim if a.learn() returns first {
    if b.learn() returns second { first.text == second.text }
  }

  same_outline(a, b)
}

fn Outline.written(take self) -> Learned {
  claim identical(result.schema, old @schema)
  claim read_schema(result.text).schema == result.schema

  names = @schema.rules.values().flat_map(rule => rule.slots.keys())
  namespaces = Namespaces.choose(@commonest_root, names, @prefixes)
  comments = Map.of_pairs(@comments)
  body = writer.write(@schema, namespaces, (place, name) => comments[(place, name)])
  text = "# Learned from {@file_count.with_noun("file", "files")}.\n{body}"

  // `check` only sees the text, so a slip in writing or reading it mustn't get as far as a file.
  saved = read_schema(text) catch _ { panic("the schema's text can't be read back") }
  if saved.schema != @schema { panic("the schema's text doesn't say what was learned") }
  Learned { schema: @schema, namespaces, text }
}

fn Survey.outline(self) -> Outline {
  schema = infer(@counts).sorted()
  roots = schema.rules[document_place].slots.keys()
  commonest_root = commonest(@root_counts(roots))
  lists = @lists(fields_of(schema))
  comments = @comments(lists)
  Outline {
    file_count: @files.size,
    schema: schema.with_lists(lists),
    commonest_root,
    prefixes: @prefixes.keys().sorted(),
    comments,
  }
}

fn Survey.root_counts(self, roots: [Text]) -> List<(Text, Int)> {
  tally = @counts.tallies[document_place]
  roots.map(root => (root, tally.count(:has(root))))
}

fn commonest(roots: [(Text, Int)]) -> Text {
  (root, _) = roots.max_by(((_, count)) => count) else panic("every file has a root")
  root
}

fn fields_of(schema: Schema) -> List<(Place, Text)> {
  var fields = List<(Place, Text)>()
  for place, rule in schema.rules {
    for name, _ in rule.slots { fields.push((place, name)) }
  }

  fields
}

fn Survey.lists(self, fields: [(Place, Text)]) -> List<FieldList> {
  fields.map(((place, name)) => FieldList { place, name, codes: @list(place, name) })
}

fn Survey.list(self, place: Place, name: Str) -> List<Text> {
  @codes.list(place, name, @sightings[place].showing(:holds(name, :text)).size)
}

fn Survey.comments(self, fields: [FieldList]) -> List<((Place, Text), Text)> {
  claim result.size == fields.size
  claim every at, field in fields {
    @comment(field) returns _ and result[at] == ((field.place, field.name), @comment(field))
  }

  fields.map(field => ((field.place, field.name), @comment(field)))
}

fn Survey.comment(self, field: FieldList) -> Text {
  FieldList { place, name, codes } = field
  var remarks = List<Text>()
  tally = @counts.tallies[place]
  count = tally.count(:has(name))
  if count < tally.total {
    remarks.push("in {count.with_commas()} of {tally.total.with_commas()}")
  }

  values = @examples.quoted(place, name, Kind.all)
  if not values.is_empty() and codes.is_empty() { remarks.push("e.g. {values.join(", ")}") }

  remarks.join(", ")
}

proof fn same_outline(a: Survey, b: Survey) {
  require is_permutation(a.samples, b.samples)
  claim if a.outline() returns first {
    if b.outline() returns second { identical(first, second) }
  }

  same_elements(a.samples, b.samples)
  same_prefixes(a, b)
  if a.outline() returns _ and b.outline() returns _ {
    spec left = infer(a.counts)
    spec right = infer(b.counts)
    prove every place: Place { identical(left.rules.get(place), right.rules.get(place)) } by {
      rules_ignore_order(a.counts, b.counts, place)
    }

    equal_schemas_sort_alike(left, right)
    same_comments(a, b, a.lists(fields_of(left.sorted())))
    same_root_counts(a, b, left.sorted().rules[document_place].slots.keys())
  }
}

proof fn same_elements(a: [Document], b: [Document]) {
  require is_permutation(a, b)
  claim is_permutation(elements_of(a), elements_of(b))

  prove every element: Element {
    elements_of(a).count_of(element) == elements_of(b).count_of(element)
  } by {
    // An element's count is a sum over the samples, and a sum is the same in any order.
    counted_by_sample(a, element)
    counted_by_sample(b, element)
    permutation_sum(a, b, sample => sample.elements.count_of(element))
  }
}

proof fn counted_by_sample(samples: [Document], element: Element) {
  claim elements_of(samples).count_of(element)
    == samples.sum(sample => sample.elements.count_of(element))
}

proof fn same_prefixes(a: Survey, b: Survey) {
  require is_permutation(a.samples, b.samples)

  spec left = a.prefixes.keys().sorted()
  spec right = b.prefixes.keys().sorted()
  claim identical(left, right)

  permutation_has_same_items(a.samples, b.samples)
  prove every prefix: Prefix { a.prefixes.has(prefix) == b.prefixes.has(prefix) }
  permutation_distinct(left, a.prefixes.keys(), prefix => prefix)
  permutation_distinct(right, b.prefixes.keys(), prefix => prefix)
  same_members_sorted(left, right, (x, y) => x < y)
}

proof fn same_root_counts(a: Survey, b: Survey, roots: [Text]) {
  require is_permutation(a.counts.seen, b.counts.seen)
  claim if a.root_counts(roots) returns first {
    if b.root_counts(roots) returns second { identical(first, second) }
  }

  order_leaves_no_trace(a.counts, b.counts, document_place)
}

proof fn same_comments(a: Survey, b: Survey, fields: [FieldList]) {
  require is_permutation(a.counts.seen, b.counts.seen)
  claim if a.comments(fields) returns first {
    if b.comments(fields) returns second { identical(first, second) }
  }

  prove every field in fields {
    if a.comment(field) returns first {
      if b.comment(field) returns second { first == second }
    }
  } by {
    order_leaves_no_trace(a.counts, b.counts, field.place)
    examples_ignore_order(a.examples, b.examples, field.place, field.name, Kind.all)
  }
}
