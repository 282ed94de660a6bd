// What the tests of several modules share.
import random
import ./code_options { CodeOptions }
import ./counts { Counts }
import ./elements { Document }
import ./survey { Survey }

pub fn pick(edit rng: random.Rng, choices: [Str]) -> Text { choices[rng.below(choices.size)] }

pub fn counts_of(samples: [Str]) -> Counts {
  var counts = Counts()
  for xml in samples { counts.add_all(Counts.of(Document.parse(xml).elements)) }
  counts
}

pub fn survey_of(samples: [Text], options: CodeOptions = CodeOptions {}) -> Survey {
  var survey = Survey(options)
  for xml in samples { survey.add("sample", Document.parse(xml)) }
  survey
}

// A file with an <a> for each of the values, which have commas between them.
pub fn with_values(values: Str) -> Text { "<r><a>{values.replace(",", "</a><a>")}</a></r>" }

// Each pair is a number of files, and the text from which `xml_of` makes each of them.
pub fn pile_of(groups: [(Size, Text)], xml_of: fn(Str) -> Text) -> List<Text> {
  groups.flat_map(((count, text)) => List.filled(count, xml_of(text)))
}
