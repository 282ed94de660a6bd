// Finds and loads the XML files that the command line names.
import cli
import file_details
import io
import system
import ./elements { Document }
import ./etree { NotXml }

// `name` is how the file is shown in reports, and `obstacle` is why it can't be read, if that was
// clear when it was found.
pub type Input { pub readonly name: Text, pub readonly path: Path, obstacle: Text? = none }

pub data Unusable { reason: Text }

pub fn has_xml_name(name: Str) -> Bool { name.lower_ascii().ends_with(".xml") }

// A file counts whatever it's called, and a folder stands for the .xml files anywhere below it.
// A subfolder that can't be read counts too, as does a link that leads out of the folder, since
// there may be samples behind them. The result is sorted by name, and has no name twice.
pub fn find(operands: [cli.File]) -> List<Input> {
  named = Set.of(operands.map(operand => name_of(operand)))
  var found = List<Input>()
  for operand in operands {
    path = operand.path()
    stat = io.stat(path) else fail io.error(path, :missing)
    if stat.kind != :folder {
      found.push(Input { name: operand.text(), path })
      continue
    }

    folder = name_of(operand)
    var obstacles = Map<Text, Text>()
    entries =
      io.walk(path, _ => true, on_failure: (below, e) => { obstacles[below] = "{e.reason}" })
    for entry in entries {
      name = "{folder}/{entry.name}"
      if named.has(name) { continue }
      if entry.stat.kind == :link and leaves_folder(path, entry.name) {
        obstacles[entry.name] = "the link leads out of the folder"
      }

      obstacle = obstacles.get(entry.name)
      if obstacle is not none or (entry.stat.kind != :folder and has_xml_name(entry.name)) {
        found.push(Input { name, path: entry.path, obstacle })
      }
    }
  }

  // A link may leave one operand and stay inside another. It's read, whichever came first.
  found.sort_by(input => (input.name[..], input.obstacle is not none))
  found.dedup_by(input => input.name[..])
  found
}

fn name_of(operand: cli.File) -> Text { operand.text().trim_suffix("/") }

fn leaves_folder(folder: Path, link: Str) -> Bool {
  _ = file_details.resolve_inside(folder, link, :follow) catch e { return e.reason is :denied }
  false
}

// Whether saving to `path` could replace a sample. Any XML file may be one, since `learn -o *`
// makes the first sample the output, and there may be others behind a link that leads out of its
// folder.
pub fn may_be_sample(path: Path, inputs: [Input]) -> Bool {
  claim if succeeds and not result {
    begins_like_xml(path) returned false
      and every input in inputs { Input.is_at(input, path) returned false }
  }

  begins_like_xml(path) or inputs.any(input => input.is_at(path))
}

// A link that's broken, or that can't be followed, isn't anywhere.
fn Input.is_at(self, path: Path) -> Bool {
  io.is_same_file(@path, path) catch io.Error { reason: :denied | :invalid | :not_folder, .. } {
    false
  }
}

// Whether the first visible ASCII character is a <, which also suits UTF-16 and a file that's cut
// short. No schema begins that way.
fn begins_like_xml(path: Path) -> Bool {
  io.stat(path)?.kind == :file and io.read(path).first_where(byte => byte is '!'..='~') == '<'
}

pub fn Input.load(self) -> Document {
  if @obstacle is some(reason) { fail Unusable { reason: "can't be read: {reason}" } }

  contents = io.read(@path) catch e { fail Unusable { reason: "can't be read: {e.reason}" } }
  Document.parse(contents) catch NotXml(e) { fail Unusable { reason: "isn't XML: {e.reason}" } }
}
