// These tests run the real main, and the real Python, on a simulated disk. So do those in
// main_*.tests, which have a subject each, and share the helpers here.
import server/scenarios { CommandResult, read_file, run_command, write_file }

pub const first_order = `<order id="1"><item><qty>2</qty></item><item><qty>2</qty></item></order>`
pub const second_order = `<order id="1"><item><qty>2</qty></item><note>Ring twice</note></order>`

pub const order_schema = """
  # Learned from 2 files.
  # A block lists an element's attributes (@) and its children, in order, with their kinds of value.
  # a/b is an element b inside an a.   ? optional   + one or more   * any number

  document
    order

  /order
    @id    integer  # e.g. "1"
    item+
    note?  text     # in 1 of 2, e.g. "Ring twice"

  order/item
    qty  integer  # e.g. "2"

  """

pub const too_few = "That's too few for any shape to be rare, since one file is more than 5%.\n"

pub fn on_empty_disk(scene: fn()) { scenarios.run(main, autostart: false, scene) }

// The folder `in` has the two orders, and a file that's no sample.
pub fn with_samples(scene: fn()) {
  scenarios.run(
    main,
    autostart: false,
    files: [("in/a.xml", first_order), ("in/more/b.XML", second_order), ("in/notes.txt", "hi")],
    scene,
  )
}

pub fn refusal(message: Str) -> CommandResult {
  CommandResult { exit_code: 2, stderr: "xmlschema: {message}\n" }
}

pub fn last_block() -> Text {
  schema = read_file("schema") else panic("no schema was saved")
  schema.trim().split_text("\n\n").last() else panic("a split has at least one part")
}

test "a schema has its namespaces, marks, kinds, groups and examples" with scenarios {
  on_empty_disk(() => {
    write_file(
      "a.xml",
      `<o xmlns="urn:o" xmlns:p="urn:p" rush="true"><day>2026-12-31</day>`
        + `<k>1</k><v>1.5</v><k>1</k><v>1.5</v>`
        + `<p:at>09:30</p:at><sent xmlns="">2026-12-31T09:30Z</sent></o>`,
    )
    write_file(
      "b.xml",
      `<z:o xmlns:z="urn:o"><z:day>2026-12-31</z:day><z:k>1</z:k><z:v>1.5</z:v></z:o>`,
    )
    expect run_command("learn a.xml b.xml -o schema").exit_code == 0
    expect read_file("schema") == """
      # Learned from 2 files.
      # A block lists an element's attributes (@) and its children, in order, with their kinds of value.
      # a/b is an element b inside an a.   ? optional   + one or more   * any number

      namespace "urn:o"
      namespace p "urn:p"

      document
        o

      /o
        @rush?       boolean   # in 1 of 2, e.g. "true"
        day          date      # e.g. "2026-12-31"
        any order \{
          k+         integer   # e.g. "1"
          v+         decimal   # e.g. "1.5"
        }
        p:at?        time      # in 1 of 2, e.g. "09:30"
        \{}sent?      datetime  # in 1 of 2, e.g. "2026-12-31T09:30Z"

      """
  })
}

test "the samples pass their own schema" with scenarios {
  with_samples(() => {
    expect run_command("learn in -o schema").exit_code == 0
    expect run_command("check schema in") == CommandResult { stdout: "2 of 2 files passed.\n" }
  })
}

test "rare shapes are listed with their files, and still pass" with scenarios {
  on_empty_disk(() => {
    for n in 10..46 {
      write_file("pile/{n}.xml", "<r><id>{n}</id><qty>1</qty></r>")
    }

    expect run_command("learn pile -o schema").stdout
      == "Learned from 36 of 36 files.\nNo shape is rare.\n"

    write_file("pile/0.xml", "<r>")
    write_file("pile/1.xml", "<r><id>1</id><qty>n/a</qty></r>")
    write_file("pile/2.xml", "<r><qty>n/a</qty><id>2</id></r>")
    write_file("pile/3.xml", "<r><id/><id>3</id><qty>1</qty></r>")
    write_file("pile/4.xml", "<r><id>4</id><qyt>1</qyt></r>")
    expect run_command("learn pile -o schema").stdout == """
      pile/0.xml: left out, as it isn't XML: no element found: line 1, column 3
      Learned from 40 of 41 files.
      The schema allows these rare shapes, but they may be mistakes:

      /r: id is repeated (1 of 40 files)
        pile/3.xml

      /r: id is empty (1 of 40 files)
        pile/3.xml

      /r: qty is missing (1 of 40 files)
        pile/4.xml

      /r: qyt appears (1 of 40 files)
        pile/4.xml

      /r: qty comes before id (1 of 39 files)
        pile/2.xml

      """

    expect run_command("check schema pile").stdout.ends_with("40 of 41 files passed.\n")

    // Two of the 39 files that have a qty is just over 5%.
    expect run_command("learn pile -o schema --rare 6").stdout
      .ends_with("/r: qty is text, e.g. \"n/a\" (2 of 39 files)\n  pile/1.xml\n  pile/2.xml\n")
    expect run_command("learn pile -o schema --rare 0").stdout.ends_with("40 of 41 files.\n")
    expect run_command("learn pile -o schema --rare 50").exit_code == 2
  })
}

test "a shape is rare among the files that could have had it" with scenarios {
  on_empty_disk(() => {
    for n in 0..7 { write_file("s/0{n}.xml", "<o id='{n}'><q>{n}</q></o>") }
    write_file("s/07.xml", `<o id="7"><q>1</q><q>2</q></o>`)
    write_file("s/08.xml", `<o id="8"><q/></o>`)
    write_file("s/more/09.XML", "<o><q>9</q></o>")
    write_file("s/10.xml", "<memo/>")
    write_file("s/notes.txt", "hi")
    stdout = """
      Learned from 11 of 11 files.
      The schema allows these rare shapes, but they may be mistakes:

      document: memo appears (1 of 11 files)
        s/10.xml

      /o: @id is missing (1 of 10 files)
        s/more/09.XML

      /o: q is repeated (1 of 10 files)
        s/07.xml

      /o: q is empty (1 of 10 files)
        s/08.xml

      """

    expect run_command("learn s -o schema --rare 10") == CommandResult { stdout }
  })
}

test "an order is listed though files with a rare child keep it from the rule" with scenarios {
  on_empty_disk(() => {
    for n in 0..37 { write_file("s/{n.zero_pad(2)}.xml", "<r><a/><b/></r>") }
    for n in [37, 38] { write_file("s/{n}.xml", "<r><b/><x/><a/></r>") }
    write_file("s/39.xml", "<r><b/><a/></r>")
    stdout = """
      Learned from 40 of 40 files.
      The schema allows these rare shapes, but they may be mistakes:

      /r: b comes before a (1 of 40 files)
        s/39.xml

      /r: x appears (2 of 40 files)
        s/37.xml
        s/38.xml

      """

    expect run_command("learn s -o schema") == CommandResult { stdout }
  })
}

test "check says where and how each file breaks the schema" with scenarios {
  on_empty_disk(() => {
    write_file("schema", order_schema)
    write_file("new/1.xml", `<order><note/><item><qty>2</qty><qty>3</qty></item></order>`)
    write_file(
      "new/2.xml",
      `<order id="2"><item><qty>1</qty></item><item x=""><qty>two</qty></item></order>`,
    )
    write_file("new/3.xml", `<order xmlns="urn:v2" id="3"><item/></order>`)
    write_file("new/4\n.xml", "<order")
    write_file("new/5.xml", first_order)
    stdout = """
      new/1.xml: /order: note is empty, not text
      new/1.xml: /order: note comes before item
      new/1.xml: /order: @id is missing
      new/1.xml: /order/item: qty is repeated
      new/2.xml: /order/item[2]: @x isn't expected
      new/2.xml: /order/item[2]: qty is text "two", not integer
      new/3.xml: /: \{urn:v2}order isn't expected
      new/3.xml: /: order is missing
      new/4\u{fffd}.xml: isn't XML: unclosed token: line 1, column 0
      1 of 5 files passed.

      """

    expect run_command("check schema new") == CommandResult { exit_code: 1, stdout }
  })
}

test "check holds files to a schema that was written by hand" with scenarios {
  on_empty_disk(() => {
    schema = """
      document
        o
      /o
        @id  integer
        head
        any order \{
          line+
          note?  text
        }
      o/line
        qty  decimal

      """

    write_file("schema", schema)
    write_file(
      "new/a.xml",
      `<o id="1"><head/><line><qty>1</qty></line><note>7</note><line><qty>1.5</qty></line></o>`,
    )
    write_file("new/b.xml", "<o><line><qty>1</qty></line><head/></o>")
    write_file(
      "new/c.xml",
      `<o id="3"><head/><line><qty>1</qty><qty>2</qty></line><line><x><y/></x></line></o>`,
    )
    write_file("new/d.xml", `<o id="4"><head/>`)
    stdout = """
      new/b.xml: /o: line comes before head
      new/b.xml: /o: @id is missing
      new/c.xml: /o/line: qty is repeated
      new/c.xml: /o/line[2]: x isn't expected
      new/c.xml: /o/line[2]: qty is missing
      new/d.xml: isn't XML: no element found: line 1, column 17
      1 of 4 files passed.

      """

    expect run_command("check schema new") == CommandResult { exit_code: 1, stdout }
  })
}

test "a field of timestamps with a zone such as +0100 doesn't take any text" with scenarios {
  on_empty_disk(() => {
    write_file("sample", "<sent>2026-03-01T10:00:00+0100</sent>")
    write_file("new", "<sent>soon</sent>")
    expect run_command("learn sample -o schema").exit_code == 0
    expect run_command("check schema new").stdout
      == "new: /: sent is text \"soon\", not datetime\n0 of 1 file passed.\n"
  })
}

test "a schema that's missing or broken is refused" with scenarios {
  with_samples(() => {
    expect run_command("check schema in") == refusal("\"schema\": no such file or folder")
    write_file("schema", "document\n  order\n  order\n")
    expect run_command("check schema in")
      == refusal("schema: line 3: this name is already in the block")
  })
}
