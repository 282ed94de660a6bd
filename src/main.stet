// xmlschema learn SAMPLE... --out SCHEMA
//
// Exits with 0 if all is well, 1 if some file was left out, and 2 if the job couldn't be done.
import cli
import io
import system
import ./inputs { Input }
import ./survey { Survey }

// Works out a schema from XML files. A folder stands for all the .xml files below it.
type Command =
  | learn(samples: Files, Learn)  // write a schema that all of the samples pass

type Files = List<cli.File> where it.size > 0

data Learn {
  out: cli.File,  // where to save the schema
}

Command is cli.Cli
Learn is cli.Cli { out as "-o --out SCHEMA" }

type Refusal { message: Text }

fn find_inputs(operands: [cli.File]) -> List<Input> {
  found = inputs.find(operands)
  if found.is_empty() { fail Refusal { message: "found no .xml files" } }
  found
}

fn learn(operands: [cli.File], options: Learn) -> u8 {
  samples = find_inputs(operands)
  out = options.out.path()

  // The name is tested too, since `learn -o *.xml` makes the first sample the output.
  if inputs.has_xml_name(options.out.text())
      or samples.any(sample => io.is_same_file(sample.path, out)) {
    fail Refusal { message: "the schema can't be saved over a sample, or as a .xml file" }
  }

  var survey = Survey()
  for sample in samples {
    document = sample.load() catch e {
      Console.print("{sample.name}: left out, as it {e.reason}")
      continue
    }

    survey.add(document)
  }

  if survey.file_count == 0 {
    fail Refusal { message: "none of the samples could be used" }
  }

  learned = survey.learn()
  io.save_or_print(out, add => add(learned.text))

  Console.print("Learned from {survey.file_count} of {samples.size.with_noun("file", "files")}.")
  if survey.file_count == samples.size { 0 } else { 1 }
}

fn run(command: Command) -> u8 {
  match command {
    :learn(samples, options) => learn(samples, options)
  }
}

fn main() -> u8 {
  command = cli.read<Command>("xmlschema") catch e { return cli.report(e) }
  run(command) catch failure {
    match failure {
      Refusal(refusal) => io.report(2, "xmlschema: {system.unquoted_line(refusal.message)}")
      io.Error(e) => io.report(2, "xmlschema: {e}")
    }
  }
}
