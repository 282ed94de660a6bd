// Makes the schema and its text from a survey. The schema is inferred from the counts, and then
// gets the kinds that `--kind` forces, and then its lists of codes.
part of survey

pub data Learned { schema: Schema, namespaces: Namespaces, text: Text }

pub fn Survey.learn(self, forced: KindOptions = KindOptions {}) -> Learned {
  require @files.size > 0
  proved require forced.fits(@counts.seen)
  claim every element in @counts.seen { result.schema.allows(element) }
  claim result.schema.differs_only_by_lists(@inferred_with_kinds(forced))
    and @justifies_codes_in(result.schema, forced)
  claim read_schema(result.text).schema == result.schema

  @outline(forced).written()
}

// All that the text is made from. Unlike a Survey, it has no trace of the samples' order.
data Outline {
  file_count: Int,
  schema: Schema,
  commonest_root: Text,
  prefixes: List<Prefix>,
  comments: List<((Place, Text), Text)>,
}

fn Survey.outline(self, forced: KindOptions) -> Outline {
  proved require forced.fits(@counts.seen)
  claim every element in @counts.seen { result.schema.allows(element) }
  claim result.schema.differs_only_by_lists(@inferred_with_kinds(forced))
    and @justifies_codes_in(result.schema, forced)

  plain = @inferred_with_kinds(forced)
  roots = plain.rules[document_place].slots.keys()
  commonest_root = commonest(@root_counts(roots))
  fields = fields_of(plain)
  lists = @lists(fields, forced)
  comments = @comments(lists)
  spec before = plain
  schema = plain.with_lists(lists)
  proof lists_are_right(self, schema, before, fields, lists, forced)
  prove every element in @counts.seen { schema.allows(element) } by {
    sample_passes_with_lists(self, schema, before, element, forced)
  }

  Outline {
    file_count: @files.size,
    schema,
    commonest_root,
    prefixes: @prefixes.keys().sorted(),
    comments,
  }
}

fn Survey.inferred_with_kinds(self, forced: KindOptions) -> Schema {
  claim result.sets_kinds_in(infer(@counts), forced) and result.has_no_codes()
  claim if forced.fits(@counts.seen) {
    every element in @counts.seen { result.allows(element) }
  }

  learned = infer(@counts).sorted()
  spec before = learned
  schema = learned.with_kinds(forced)
  prove if forced.fits(@counts.seen) {
    every element in @counts.seen { schema.allows(element) }
  } by {
    samples_pass_with_kinds(schema, before, forced, @counts.seen)
  }

  schema
}

fn Survey.root_counts(self, roots: [Text]) -> List<(Text, Int)> {
  tally = @counts.tallies[document_place]
  roots.map(root => (root, tally.count(:has(root))))
}

fn commonest(roots: [(Text, Int)]) -> Text {
  (root, _) = roots.max_by(((_, count)) => count) else panic("every file has a root")
  root
}

fn Survey.comments(self, fields: [FieldList]) -> List<((Place, Text), Text)> {
  claim result.size == fields.size
  claim every at, field in fields {
    @comment(field) returns _ and result[at] == ((field.place, field.name), @comment(field))
  }

  fields.map(field => ((field.place, field.name), @comment(field)))
}

fn Survey.comment(self, field: FieldList) -> Text {
  FieldList { place, name, codes } = field
  var remarks = List<Text>()
  tally = @counts.tallies[place]
  count = tally.count(:has(name))
  if count < tally.total {
    remarks.push("in {count.with_commas()} of {tally.total.with_commas()}")
  }

  values = @examples.quoted(place, name, Kind.all)
  if not values.is_empty() and codes.is_empty() { remarks.push("e.g. {values.join(", ")}") }

  remarks.join(", ")
}

fn Outline.written(take self) -> Learned {
  claim identical(result.schema, old @schema)
  claim read_schema(result.text).schema == result.schema

  names = @schema.rules.values().flat_map(rule => rule.slots.keys())
  namespaces = Namespaces.choose(@commonest_root, names, @prefixes)
  comments = Map.of_pairs(@comments)
  body = writer.write(@schema, namespaces, (place, name) => comments[(place, name)])
  text = "# Learned from {@file_count.with_noun("file", "files")}.\n{body}"

  // `check` only sees the text, so a slip in writing or reading it mustn't get as far as a file.
  saved = read_schema(text) catch _ { panic("the schema's text can't be read back") }
  if saved.schema != @schema { panic("the schema's text doesn't say what was learned") }
  Learned { schema: @schema, namespaces, text }
}
