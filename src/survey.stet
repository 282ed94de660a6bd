// All that's kept of the samples, and the schema's text that comes from it.
import ./counts { Counts }
import ./elements { Document, Place, document_place }
import ./etree { Prefix }
import ./examples { Examples }
import ./infer { infer }
import ./kinds { Kind }
import ./names { Namespaces }
import ./reader { read_schema }
import ./schema { Schema }
import ./sightings { Sightings, describe_all }
import ./writer

// `samples` has the document that each of `files` names.
pub type Survey {
  pub readonly files: List<Text>,
  pub readonly counts: Counts,
  pub readonly examples: Examples,
  pub readonly sightings: Map<Place, Sightings>,
  prefixes: Set<Prefix>,
  pub readonly samples: ProofOnly<List<Document>> = proof_only([]),
}
  claim @files.size == @samples.size
  claim describe_all(@sightings, @samples)

pub fn Survey.new() -> Survey {
  claim result.files.is_empty() and result.counts.seen.is_empty()

  Survey { files: [], counts: Counts(), examples: Examples(), sightings: Map(), prefixes: Set() }
}

pub fn Survey.add(edit self, file_name: Str, document: Document) {
  claim @files == old @files + [file_name] and @samples == old @samples + [document]
  claim @counts.seen == old @counts.seen + document.elements

  in_file = Counts.of(document.elements)
  @counts.add_all(in_file)
  @samples = proof_only(@samples + [document])
  prove identical(@samples[..@files.size], old @samples)
  sightings.add_file(edit @sightings, @files.size, in_file, @samples)
  for element in document.elements { @examples.add(element) }
  @prefixes.extend(document.prefixes)
  @files.push(file_name)
}

pub data Learned { schema: Schema, namespaces: Namespaces, text: Text }

pub fn Survey.learn(self) -> Learned {
  require @files.size > 0
  claim every element in @counts.seen { result.schema.allows(element) }
  claim read_schema(result.text).schema == result.schema

  schema = infer(@counts)
  namespaces = @namespaces(schema)
  body = writer.write(schema, namespaces, (place, name) => @comment(place, name))
  text = "# Learned from {@files.size.with_noun("file", "files")}.\n{body}"

  // `check` only sees the text, so a slip in writing or reading it mustn't get as far as a file.
  saved = read_schema(text) catch _ { panic("the schema's text can't be read back") }
  if saved.schema != schema { panic("the schema's text doesn't say what was learned") }
  Learned { schema, namespaces, text }
}

fn Survey.namespaces(self, schema: Schema) -> Namespaces {
  roots = schema.rules[document_place].slots.keys()
  tally = @counts.tallies[document_place]
  commonest = roots.max_by(root => tally.count(:has(root))) else panic("every file has a root")
  names = schema.rules.values().flat_map(rule => rule.slots.keys())
  Namespaces.choose(commonest, names, @prefixes.keys())
}

fn Survey.comment(self, place: Place, name: Str) -> Text {
  var remarks = List<Text>()
  tally = @counts.tallies[place]
  count = tally.count(:has(name))
  if count < tally.total {
    remarks.push("in {count.with_commas()} of {tally.total.with_commas()}")
  }

  values = @examples.quoted(place, name, Kind.all)
  if not values.is_empty() { remarks.push("e.g. {values.join(", ")}") }
  remarks.join(", ")
}
