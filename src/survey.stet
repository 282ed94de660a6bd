// All that's kept of the samples. The parts make a schema's text from that, and prove its rules.
part survey_text, survey_lists
part proofs/samples_pass, proofs/sample_order, proofs/named_kinds

import ./code_files { is_code }
import ./code_options { CodeOptions }
import ./codes { Codes, is_right_list, lists_ignore_order }
import ./counts { Counts, order_leaves_no_trace }
import ./elements { Document, Element, Place, document_place }
import ./etree { Prefix }
import ./examples { Examples, examples_ignore_order }
import ./infer { infer, rules_ignore_order }
import ./kind_options { KindOptions, forced_kind }
import ./kinds { Kind }
import ./lineups { Lineups }
import ./names { Namespaces }
import ./reader { read_schema }
import ./schema { FieldList, Schema, Slot, equal_schemas_sort_alike, kinds_allow, lists_allow }
import ./sightings { Sightings, describe_all }
import ./writer

// `samples` has the document that each of `files` names.
pub type Survey {
  pub readonly files: List<Text>,
  pub readonly counts: Counts,
  pub readonly examples: Examples,
  pub readonly codes: Codes,
  pub readonly sightings: Map<Place, Sightings>,
  pub readonly lineups: Lineups,
  prefixes: Set<Prefix>,
  pub readonly samples: ProofOnly<List<Document>> = proof_only([]),
}
  claim @files.size == @samples.size
  claim describe_all(@sightings, @samples) and @codes.samples == @samples
  claim @lineups.samples == @samples
  claim @counts.seen == elements_of(@samples) and @examples.seen == elements_of(@samples)
  claim every prefix: Prefix {
    @prefixes.has(prefix) == any sample in @samples { sample.prefixes.has(prefix) }
  }

spec fn elements_of(samples: [Document]) -> [Element] {
  samples.flat_map(sample => sample.elements)
}

pub fn Survey.new(options: CodeOptions = CodeOptions {}) -> Survey {
  claim result.files.is_empty() and result.counts.seen.is_empty()
  claim identical(result.codes.options, options)

  Survey {
    files: [],
    counts: Counts(),
    examples: Examples(),
    codes: Codes(options),
    sightings: Map(),
    lineups: Lineups(),
    prefixes: Set(),
  }
}

pub fn Survey.add(edit self, file_name: Str, document: Document) {
  claim @files == old @files + [file_name] and @samples == old @samples + [document]
  claim @counts.seen == old @counts.seen + document.elements
  claim identical(@codes.options, old @codes.options)

  in_file = Counts.of(document.elements)
  @counts.add_all(in_file)
  @samples = proof_only(@samples + [document])
  sightings.add_file(edit @sightings, @files.size, in_file, @samples)
  for at, element in document.elements {
    invariant @examples.seen == old @examples.seen + document.elements[..at]

    @examples.add(element)
  }

  @codes.add(@files.size, document)
  @lineups.add(@files.size, document)
  @prefixes.extend(document.prefixes)
  @files.push(file_name)
}
