// Finds and loads the XML files that the command line names.
import cli
import io
import system
import ./elements { Document }
import ./etree { NotXml }

// `name` is how the file is shown in reports.
pub type Input { pub readonly name: Text, pub readonly path: Path }

pub data Unusable { reason: Text }

pub fn has_xml_name(name: Str) -> Bool { name.lower_ascii().ends_with(".xml") }

// A file counts whatever it's called, and a folder stands for the .xml files anywhere below it.
// The result is sorted by name, and has no name twice.
pub fn find(operands: [cli.File]) -> List<Input> {
  var found = List<Input>()
  for operand in operands {
    path = operand.path()
    stat = io.stat(path) else fail io.error(path, :missing)
    if stat.kind != :folder {
      found.push(Input { name: operand.text(), path })
      continue
    }

    folder = operand.text().trim_suffix("/")
    for entry in io.walk(path, _ => true) {
      if entry.stat.kind != :folder and has_xml_name(entry.name) {
        found.push(Input { name: "{folder}/{entry.name}", path: entry.path })
      }
    }
  }

  found.sort_by(input => input.name[..])
  found.dedup_by(input => input.name[..])
  found
}

// A link that can't be followed isn't anywhere, and `load` will report it.
pub fn Input.is_at(self, path: Path) -> Bool {
  io.is_same_file(@path, path) catch io.Error { reason: :denied | :invalid | :not_folder, .. } {
    false
  }
}

pub fn Input.load(self) -> Document {
  contents = io.read(@path) catch e { fail Unusable { reason: "can't be read: {e.reason}" } }
  Document.parse(contents) catch NotXml(e) { fail Unusable { reason: "isn't XML: {e.reason}" } }
}
