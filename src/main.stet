// xmlschema learn SAMPLE... --out SCHEMA [--rare PERCENT] [--max-codes N] [--code NAME]...
//   [--kind NAME=KIND]...
// xmlschema check SCHEMA FILE...
//
// Exits with 0 if all is well, 1 if a file failed or was left out, and 2 if the job couldn't be
// done.
import cli
import io
import printf
import system
import ./check { Checker }
import ./code_options { CodeOptions, MaxCodes, default_max_codes }
import ./inputs { Input }
import ./kind_options { KindOptions }
import ./messages { describe_finding, misfit_report, rare_report, share_of_files }
import ./names { Namespaces }
import ./rarity { Percent }
import ./reader { SchemaFile, read_schema }
import ./survey { Survey }

// Works out a schema from XML files, and checks others against it. A folder stands for all the .xml
// files below it.
type Command =
  | learn(samples: Files, Learn)           // write a schema that all of the samples pass
  | check(schema: cli.File, files: Files)  // list where the files break a schema

type Files = List<cli.File> where it.size > 0

data Learn {
  out: cli.File,  // where to save the schema
  rare: Percent = 5,  // list the shapes that at most this percentage of the files have
  max_codes: MaxCodes = default_max_codes,  // list a field's codes only if it has at most this many
  codes: List<Text>,  // always list the codes of this child or @attribute
  // make this child or @attribute a boolean, integer, decimal, date, time, datetime or text
  kinds: List<Text>,
}

Command is cli.Cli

Learn is cli.Cli {
  out as "-o --out SCHEMA",
  rare as "--rare PERCENT",
  max_codes as "--max-codes N",
  codes as "--code NAME",
  kinds as "--kind NAME=KIND"
}

type Refusal { message: Text }
type Stream = stdout | stderr

// The only file that's ever written is one that was compared with all the samples that were found.
claim never uses files except [files.read, io.save_or_print]

claim before io.save_or_print(out, _) {
  last find_inputs returned samples
    and last inputs.may_be_sample(path, compared) returned false
    and compared == samples
    and out == path
}

// The names of files and namespaces come from the supplier, and mustn't control the terminal.
fn print_line(line: Str, to: Stream = :stdout) {
  safe = printf.replace_control_chars(line)
  match to {
    :stdout => Console.print(safe)
    :stderr => io.print_error(safe)
  }
}

fn find_inputs(operands: [cli.File]) -> List<Input> {
  found = inputs.find(operands)
  if found.is_empty() { fail Refusal { message: "found no .xml files" } }
  found
}

fn Learn.for_fields(self) -> (CodeOptions, KindOptions) {
  code_options = CodeOptions { max_codes: @max_codes, forced: Set.of(@codes) }
  kind_options = KindOptions.parse(@kinds, code_options) catch e {
    fail Refusal { message: e.message }
  }

  (code_options, kind_options)
}

fn check_output(out: cli.File, samples: [Input]) {
  // A schema with such a name would be taken for a sample the next time.
  if inputs.has_xml_name(out.text()) or inputs.may_be_sample(out.path(), samples) {
    fail Refusal { message: "the schema can't be saved over a sample, or as a .xml file" }
  }
}

// A sample that can't be used is named in the report, and left out.
fn survey_samples(samples: [Input], options: CodeOptions, report: Stream) -> Survey {
  var survey = Survey(options)
  for at, sample in samples {
    invariant Survey.add.calls.size == survey.files.size <= at
    invariant if survey.files.size == at {
      Input.load never failed and every done in samples[..at] { Input.load(done) returned _ }
    }

    document = sample.load() catch e {
      print_line("{sample.name}: left out, as it {e.reason}", to: report)
      continue
    }

    survey.add(sample.name, document)
  }

  if survey.files.is_empty() {
    fail Refusal { message: "none of the samples could be used" }
  }

  survey
}

fn check_codes(options: CodeOptions, survey: Survey) {
  unmatched = options.unmatched(survey.codes)
  if not unmatched.is_empty() {
    fail Refusal { message: "--code matches no field that has a code: {unmatched.join(", ")}" }
  }
}

fn check_kinds(options: KindOptions, survey: Survey) {
  claim if succeeds { options.fits(survey.counts.seen) }

  unmatched = options.unmatched(survey.counts)
  if not unmatched.is_empty() {
    fail Refusal { message: "--kind matches no field: {unmatched.join(", ")}" }
  }

  misfits = options.misfits(survey.counts)
  if not misfits.is_empty() {
    for line in misfit_report(misfits, survey) { print_line(line, to: :stderr) }
    fail Refusal { message: "those samples would fail the schema, so it wasn't saved" }
  }
}

fn learn(operands: [cli.File], options: Learn) -> u8 {
  // It only exits with 0 if no sample was left out.
  claim if succeeds and result == 0 {
    Input.load never failed and any find_inputs returned found {
      Survey.add.calls.size == found.size and every file in found { Input.load(file) returned _ }
    }
  }

  // A document is noted under the name of the file that it came from.
  claim before Survey.add(_, name, added) {
    last Input.load(file) returned loaded and name == file.name and added == loaded
  }

  (code_options, kind_options) = options.for_fields()
  samples = find_inputs(operands)
  check_output(options.out, samples)
  out = options.out.path()

  // The report mustn't end up in the schema.
  report: Stream = if io.is_same_file(out, "/dev/stdout") { :stderr } else { :stdout }

  survey = survey_samples(samples, code_options, report)
  check_codes(code_options, survey)
  check_kinds(kind_options, survey)
  learned = survey.learn(kind_options)
  io.save_or_print(out, add => add(learned.text))

  print_line("Learned from {share_of_files(survey.files.size, samples.size)}.", to: report)
  for line in rare_report(survey, learned, options.rare) { print_line(line, to: report) }
  if survey.files.size == samples.size { 0 } else { 1 }
}

fn load_schema(file: cli.File) -> SchemaFile {
  text = io.read_text(file.path())
  read_schema(text) catch e {
    fail Refusal { message: "{file.text()}: line {e.line_number}: {e.mistake.message}" }
  }
}

fn problems_in(delivery: Input, checker: Checker, names: Namespaces) -> List<Text> {
  // A file has no problems exactly if it could be loaded, and all of it keeps to the schema.
  claim result.is_empty()
    == any Input.load(input) returned loaded {
      input == delivery and every element in loaded.elements { checker.schema.allows(element) }
    }

  document = delivery.load() catch e { return [e.reason] }
  checker.findings(document).map(found => describe_finding(found, document, checker.schema, names))
}

fn check(schema_file: cli.File, operands: [cli.File]) -> u8 {
  claim never uses files except [files.read]

  // It looks at every file, and exits with 0 exactly if none has a problem.
  claim if succeeds {
    any find_inputs returned found {
      problems_in.calls.size == found.size
        and every file in found { problems_in(file, _, _) called }
    }
  }

  claim if succeeds {
    (result == 0) == every problems_in returned listed { listed.is_empty() }
  }

  // Each file is held to the schema that was read.
  claim before problems_in(_, used, _) {
    last load_schema returned loaded and identical(used.schema, loaded.schema)
  }

  saved = load_schema(schema_file)
  checker = Checker(saved.schema)
  deliveries = find_inputs(operands)
  var passed = 0
  for at, delivery in deliveries {
    invariant problems_in.calls.size == at
    invariant every done in deliveries[..at] { problems_in(done, _, _) called }

    problems = problems_in(delivery, checker, saved.namespaces)
    for problem in problems { print_line("{delivery.name}: {problem}") }
    if problems.is_empty() { passed += 1 }
  }

  print_line("{share_of_files(passed, deliveries.size)} passed.")
  if passed == deliveries.size { 0 } else { 1 }
}

fn run(command: Command) -> u8 {
  match command {
    :learn(samples, options) => learn(samples, options)
    :check(schema_file, files) => check(schema_file, files)
  }
}

fn main() -> u8 {
  command = cli.read<Command>("xmlschema") catch e { return cli.report(e) }
  run(command) catch failure {
    match failure {
      Refusal(refusal) => io.report(2, "xmlschema: {system.unquoted_line(refusal.message)}")
      io.Error(e) => io.report(2, "xmlschema: {e}")
    }
  }
}
