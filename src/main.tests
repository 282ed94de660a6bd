// These tests run the real main, and the real Python, on a simulated disk.
import server/scenarios { CommandResult, read_file, run_command, write_file }

const first_order = `<order id="1"><item><qty>2</qty></item><item><qty>2</qty></item></order>`
const second_order = `<order id="1"><item><qty>2</qty></item><note>Ring twice</note></order>`

const order_schema = """
  # Learned from 2 files.
  # A block lists an element's attributes (@) and its children, in order, with their kinds of value.
  # a/b is an element b inside an a.   ? optional   + one or more   * any number

  document
    order

  /order
    @id    integer  # e.g. "1"
    item+
    note?  text     # in 1 of 2, e.g. "Ring twice"

  order/item
    qty  integer  # e.g. "2"

  """

fn with_samples(scene: fn()) {
  scenarios.run(
    main,
    autostart: false,
    files: [("in/a.xml", first_order), ("in/more/b.XML", second_order), ("in/notes.txt", "hi")],
    scene,
  )
}

fn refusal(message: Str) -> CommandResult {
  CommandResult { exit_code: 2, stderr: "xmlschema: {message}\n" }
}

test "learn finds the samples, however they're named and ordered" with scenarios {
  operands = each("in", "in/ in/a.xml", "in/a.xml in/more", "in/more/b.XML in/a.xml")
  with_samples(() => {
    expect run_command("learn {operands} -o schema")
      == CommandResult { stdout: "Learned from 2 of 2 files.\n" }
    expect read_file("schema") == order_schema
  })
}

test "a sample that isn't XML is named, and left out" with scenarios {
  with_samples(() => {
    write_file("in/cut.xml", "<order><extra/>")
    expect run_command("learn in -o schema") == CommandResult {
      exit_code: 1,
      stdout: "in/cut.xml: left out, as it isn't XML: no element found: line 1, column 15\n"
        + "Learned from 2 of 3 files.\n",
    }

    expect read_file("schema") == order_schema
  })
}

test "with nothing to learn from, the old schema is kept" with scenarios {
  with_samples(() => {
    write_file("schema", "old")
    write_file("other/notes.txt", "hi")
    expect run_command("learn in x -o schema") == refusal("\"x\": no such file or folder")
    expect run_command("learn other -o schema") == refusal("found no .xml files")
    expect run_command("learn in/notes.txt -o schema").exit_code == 2
    expect read_file("schema") == "old"
  })
}

test "a sample is never overwritten" with scenarios {
  with_samples(() => {
    write_file("sample", first_order)
    refused = refusal("the schema can't be saved over a sample, or as a .xml file")
    expect run_command("learn -o in/a.xml in/more/b.XML") == refused
    expect run_command("learn sample -o ./sample") == refused
    expect read_file("in/a.xml") == first_order and read_file("sample") == first_order
  })
}
