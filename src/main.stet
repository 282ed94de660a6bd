// xmlschema FILE
//
// Parses an XML file, and says how many elements it has.
import cli
import io
import ./etree { Xml }

// Counts the elements in an XML file.
data Options { file: cli.File }

Options is cli.Cli { file as "FILE" }

fn main() -> u8 {
  options = cli.read<Options>("xmlschema") catch e { return cli.report(e) }
  contents = io.read(options.file.path()) catch e { return io.report(2, "xmlschema: {e}") }
  tree = Xml.parse(contents) catch e { return io.report(1, "xmlschema: {e.reason}") }
  Console.print(tree.nodes.size.with_noun("element", "elements"))
  0
}
