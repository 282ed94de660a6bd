// These tests run the real main, and the real Python, on a simulated disk.
import file_details
import random
import system
import server/scenarios { CommandResult, read_file, read_file_bytes, run_command, write_file }

const first_order = `<order id="1"><item><qty>2</qty></item><item><qty>2</qty></item></order>`
const second_order = `<order id="1"><item><qty>2</qty></item><note>Ring twice</note></order>`

const order_schema = """
  # Learned from 2 files.
  # A block lists an element's attributes (@) and its children, in order, with their kinds of value.
  # a/b is an element b inside an a.   ? optional   + one or more   * any number

  document
    order

  /order
    @id    integer  # e.g. "1"
    item+
    note?  text     # in 1 of 2, e.g. "Ring twice"

  order/item
    qty  integer  # e.g. "2"

  """

const too_few = "That's too few for any shape to be rare, since one file is more than 5%.\n"

fn with_samples(scene: fn()) {
  scenarios.run(
    main,
    autostart: false,
    files: [("in/a.xml", first_order), ("in/more/b.XML", second_order), ("in/notes.txt", "hi")],
    scene,
  )
}

fn refusal(message: Str) -> CommandResult {
  CommandResult { exit_code: 2, stderr: "xmlschema: {message}\n" }
}

test "learn finds the samples, however they're named and ordered" with scenarios {
  operands = each("in", "in/ in/a.xml", "in/a.xml in/more", "in/more/b.XML in/a.xml")
  with_samples(() => {
    expect run_command("learn {operands} -o schema")
      == CommandResult { stdout: "Learned from 2 of 2 files.\n{too_few}" }
    expect read_file("schema") == order_schema
  })
}

test "a sample that isn't XML is named, and left out" with scenarios {
  with_samples(() => {
    write_file("in/cut.xml", "<order><extra/>")
    expect run_command("learn in -o schema") == CommandResult {
      exit_code: 1,
      stdout: "in/cut.xml: left out, as it isn't XML: no element found: line 1, column 15\n"
        + "Learned from 2 of 3 files.\n{too_few}",
    }

    expect read_file("schema") == order_schema
  })
}

test "with nothing to learn from, the old schema is kept" with scenarios {
  with_samples(() => {
    write_file("schema", "old")
    write_file("other/notes.txt", "hi")
    expect run_command("learn in x -o schema") == refusal("\"x\": no such file or folder")
    expect run_command("learn other -o schema") == refusal("found no .xml files")
    expect run_command("learn in/notes.txt -o schema").exit_code == 2
    expect read_file("schema") == "old"
  })
}

test "a sample is never overwritten" with scenarios {
  with_samples(() => {
    write_file("sample", first_order)
    refused = refusal("the schema can't be saved over a sample, or as a .xml file")
    expect run_command("learn -o in/a.xml in/more/b.XML") == refused
    expect run_command("learn sample -o ./sample") == refused
    expect read_file("in/a.xml") == first_order and read_file("sample") == first_order
  })
}

test "`learn -o *.ubl` doesn't overwrite the first sample" with scenarios {
  with_samples(() => {
    write_file("1.ubl", first_order)
    write_file("2.ubl", second_order)
    expect run_command("learn -o 1.ubl 2.ubl").exit_code == 2
    expect read_file("1.ubl") == first_order
  })
}

test "no XML file is overwritten, whatever its name, its encoding or the operands" with scenarios {
  name = each("a", "a.ubl", "a.schema", "in/a.txt", "in/c.xml")
  operands = each("in", "in/a.xml", "{name} in")
  contents = each(
    concat([first_order]),
    concat(["\u{feff}<?xml version='1.0'?><a/>"]),
    concat(["\r\n <!-- cut short"]),
    concat([[0xff, 0xfe], "<\0a\0/\0>\0"]),
    concat([[0xfe, 0xff], "\0<\0a\0/\0>"]),
  )

  with_samples(() => {
    write_file(name, contents)
    expect run_command("learn {operands} -o {name}").exit_code == 2
    expect read_file_bytes(name) == contents
  })
}

test "an old schema or an empty file is replaced" with scenarios {
  before = each("", "# <order> files\ndocument\n  a\n", "document\n  a  # <a>\n")
  with_samples(() => {
    write_file("schema", before)
    expect run_command("learn in -o schema").exit_code == 0
    expect read_file("schema") == order_schema
  })
}

test "the samples pass their own schema" with scenarios {
  with_samples(() => {
    expect run_command("learn in -o schema").exit_code == 0
    expect run_command("check schema in") == CommandResult { stdout: "2 of 2 files passed.\n" }
  })
}

test "check says where and how each file breaks the schema" with scenarios {
  with_samples(() => {
    write_file("schema", order_schema)
    write_file("new/1.xml", `<order><note/><item><qty>2</qty><qty>3</qty></item></order>`)
    write_file(
      "new/2.xml",
      `<order id="2"><item><qty>1</qty></item><item x=""><qty>two</qty></item></order>`,
    )
    write_file("new/3.xml", `<order xmlns="urn:v2" id="3"><item/></order>`)
    write_file("new/4\n.xml", "<order")
    write_file("new/5.xml", first_order)
    stdout = """
      new/1.xml: /order: note is empty, not text
      new/1.xml: /order: note comes before item
      new/1.xml: /order: @id is missing
      new/1.xml: /order/item: qty is repeated
      new/2.xml: /order/item[2]: @x isn't expected
      new/2.xml: /order/item[2]: qty is text "two", not integer
      new/3.xml: /: \{urn:v2}order isn't expected
      new/3.xml: /: order is missing
      new/4\u{fffd}.xml: isn't XML: unclosed token: line 1, column 0
      1 of 5 files passed.

      """

    expect run_command("check schema new") == CommandResult { exit_code: 1, stdout }
  })
}

test "a field of timestamps with a zone such as +0100 doesn't take any text" with scenarios {
  with_samples(() => {
    write_file("sample", "<sent>2026-03-01T10:00:00+0100</sent>")
    write_file("new", "<sent>soon</sent>")
    expect run_command("learn sample -o schema").exit_code == 0
    expect run_command("check schema new").stdout
      == "new: /: sent is text \"soon\", not datetime\n0 of 1 file passed.\n"
  })
}

test "a schema that's missing or broken is refused" with scenarios {
  with_samples(() => {
    expect run_command("check schema in") == refusal("\"schema\": no such file or folder")
    write_file("schema", "document\n  order\n  order\n")
    expect run_command("check schema in")
      == refusal("schema: line 3: this name is already in the block")
  })
}

test "rare shapes are listed with their files, and still pass" with scenarios {
  with_samples(() => {
    for n in 10..46 {
      write_file("pile/{n}.xml", "<r><id>{n}</id><qty>1</qty></r>")
    }

    expect run_command("learn pile -o schema").stdout
      == "Learned from 36 of 36 files.\nNo shape is rare.\n"

    write_file("pile/0.xml", "<r>")
    write_file("pile/1.xml", "<r><id>1</id><qty>n/a</qty></r>")
    write_file("pile/2.xml", "<r><qty>n/a</qty><id>2</id></r>")
    write_file("pile/3.xml", "<r><id/><id>3</id><qty>1</qty></r>")
    write_file("pile/4.xml", "<r><id>4</id><qyt>1</qyt></r>")
    expect run_command("learn pile -o schema").stdout == """
      pile/0.xml: left out, as it isn't XML: no element found: line 1, column 3
      Learned from 40 of 41 files.
      The schema allows these rare shapes, but they may be mistakes:

      /r: id is repeated (1 of 40 files)
        pile/3.xml

      /r: id is empty (1 of 40 files)
        pile/3.xml

      /r: qty is missing (1 of 40 files)
        pile/4.xml

      /r: qyt appears (1 of 40 files)
        pile/4.xml

      /r: qty comes before id (1 of 39 files)
        pile/2.xml

      """

    expect run_command("check schema pile").stdout.ends_with("40 of 41 files passed.\n")

    // Two of the 39 files that have a qty is just over 5%.
    expect run_command("learn pile -o schema --rare 6").stdout
      .ends_with("/r: qty is text, e.g. \"n/a\" (2 of 39 files)\n  pile/1.xml\n  pile/2.xml\n")
    expect run_command("learn pile -o schema --rare 0").stdout.ends_with("40 of 41 files.\n")
    expect run_command("learn pile -o schema --rare 50").exit_code == 2
  })
}

const schema_with_codes = """
  document
    o
  /o
    @k?  "a" | "b" | "c" | "d" | "e" | "f" | "g" | "h" | "i" | "j" | "k" | empty
    q*   "n/a" | integer  # or "none"
    c*   "7" | "x  # | y"

  """

test "a value has to pass as a kind, or be a code exactly" with scenarios {
  with_samples(() => {
    write_file("schema", schema_with_codes)
    write_file("good.xml", `<o k=""><q>07</q><q>n/a</q><c>7</c><c>x  # | y</c></o>`)
    write_file("bad.xml", `<o k="z"><q>none</q><q>N/A</q><q>none</q><c>07</c></o>`)
    stdout = """
      bad.xml: /o: @k is text "z", not empty | one of 11 codes
      bad.xml: /o: q is text "none", not integer | "n/a"
      bad.xml: /o: q is text "N/A", not integer | "n/a"
      bad.xml: /o: c is integer "07", not "7" | "x  # | y"
      1 of 2 files passed.

      """

    expect run_command("check schema bad.xml good.xml") == CommandResult { exit_code: 1, stdout }
  })
}

test "wrong values are reported in order, and by kind on a line with no codes" with scenarios {
  with_samples(() => {
    ten = `"j" | "i" | "h" | "g" | "f" | "e" | "d" | "c" | "b" | "\u202e"`
    write_file("schema", "document\n o\n/o\n i+\no/i\n n* integer\n c {ten} | time | date\n")
    write_file("x", "<o><i><c>x</c><c/><n>a</n><n>b</n><c>y</c></i><i><c>x</c></i></o>")
    expect run_command("check schema x").stdout == """
      x: /o/i: c is text "x", not time | date | {ten}
      x: /o/i: c is repeated
      x: /o/i: c is empty, not time | date | {ten}
      x: /o/i: n is text "a", not integer
      x: /o/i: c comes before n
      x: /o/i: c is text "y", not time | date | {ten}
      x: /o/i[2]: c is text "x", not time | date | {ten}
      0 of 1 file passed.

      """
  })
}

test "a mistaken code is reported by its line" with scenarios {
  with_samples(() => {
    write_file("schema", "document\n  o\n/o\n  c  \"EUR\" | \" USD\"\n")
    expect run_command("check schema in")
      == refusal("schema: line 4: a code can't have whitespace around its value")
  })
}

fn write_orders() {
  for n in 10..50 {
    status = match n {
      10 => " open "
      11..=29 => "open"
      49 => "Paid"
      else => "paid"
    }

    var xml = "<status>{status}</status><qty>{if n == 17 { "n/a" } else { "2" }}</qty>"
    if n < 29 { xml.add(["<via>sea</via>", "<via>air</via>"][n % 2]) }
    if n < 30 { xml.add(["<box>L</box>", "<box>S</box>"][n % 2]) }
    if 30 <= n < 40 { xml.add("<box/>") }
    write_file("s/{n}.xml", "<order>{xml}</order>")
  }
}

fn last_block() -> Text {
  schema = read_file("schema") else panic("no schema was saved")
  schema.trim().split_text("\n\n").last() else panic("a split has at least one part")
}

test "lists of codes are learned, and deliveries are held to them" with scenarios {
  with_samples(() => {
    write_orders()
    report = """
      Learned from 40 of 40 files.
      The schema allows these rare shapes, but they may be mistakes:

      /order: status is "Paid" (1 of 40 files)
        s/49.xml

      /order: qty is text, e.g. "n/a" (1 of 40 files)
        s/17.xml

      """

    expect run_command("learn s -o schema") == CommandResult { stdout: report }
    expect last_block() == """
      /order
        status  "Paid" | "open" | "paid"
        qty     integer | text            # e.g. "2", "n/a"
        via?    text                      # in 19 of 40, e.g. "air", "sea"
        box?    empty | "L" | "S"         # in 30 of 40
      """

    write_file(
      "new/a.xml",
      "<order><status>void</status><qty>9</qty><via>rail</via><box>7</box></order>",
    )
    write_file("new/b.xml", "<order><status>\n paid\n</status><qty>9</qty><box/></order>")
    write_file("new/c.xml", "<order><status/><qty>9</qty></order>")
    stdout = """
      new/a.xml: /order: status is text "void", not "Paid" | "open" | "paid"
      new/a.xml: /order: box is integer "7", not empty | "L" | "S"
      new/c.xml: /order: status is empty, not "Paid" | "open" | "paid"
      1 of 3 files passed.

      """

    expect run_command("check schema new") == CommandResult { exit_code: 1, stdout }
  })
}

test "--max-codes goes from 0, which gives no lists, to 1000" with scenarios {
  with_samples(() => {
    write_orders()
    plain = run_command("learn s -o schema --max-codes 0")
    expect plain.exit_code == 0 and not plain.stdout.contains("Paid")
    expect last_block().contains("status  text            # e.g. ")
    expect last_block().contains("box?    empty | text    # in 30 of 40, e.g. ")
    expect run_command("learn s -o schema --max-codes 1000").exit_code == 0
    expect run_command("learn s -o schema --max-codes 1001").exit_code == 2
    expect run_command("learn s -o schema --max-codes -1").exit_code == 2
  })
}

test "--code gives a list to a child or an attribute, whatever its codes are" with scenarios {
  with_samples(() => {
    write_file("a.xml", `<o xmlns="urn:o" t="x" u='#1 | "A"'><t>7</t><t>380</t></o>`)
    write_file("b.xml", `<o xmlns="urn:o" t="x" u="é"><t>07</t><e/></o>`)
    expect run_command("learn a.xml b.xml -o schema --max-codes 0 --code t --code @u").exit_code
      == 0
    expect last_block() == """
      /o
        @t  text                # e.g. "x"
        @u  "#1 | \\"A\\"" | "é"
        t+  "07" | "380" | "7"
        e?                      # in 1 of 2
      """
  })
}

test "--code matches in any block and namespace, and keeps long codes whole" with scenarios {
  with_samples(() => {
    long = "x".repeat(50)
    write_file("a.xml", "<t xmlns:p='urn:p'>1<t/><p:t>{long}</p:t></t>")
    expect run_command("learn a.xml -o schema --code t").exit_code == 0
    expect read_file("schema") is some(text)
      and text.ends_with("document\n  t  \"1\"\n\n/t\n  t\n  p:t  \"{long}\"\n")
  })
}

test "a --code that matches no field with a code is named, and nothing is saved" with scenarios {
  with_samples(() => {
    write_file("schema", "old")
    write_file("a.xml", `<o unit="PCE" xmlns:p="urn:p"><unit/><p:a>1</p:a></o>`)
    expect run_command("learn a.xml -o schema --code unit")
      == refusal("--code matches no field that has a code: unit")
    expect run_command("learn a.xml -o schema --code p:a --code @unit --code @a --code @a")
      == refusal("--code matches no field that has a code: p:a, @a")
    expect read_file("schema") == "old"
  })
}

test "rare codes follow their field's other shapes, and don't change the schema" with scenarios {
  with_samples(() => {
    for n in 10..50 {
      unit = match n {
        10 => "12"
        11 | 12 => "KGM"
        else => "PCE"
      }

      currency = match n {
        13 | 14 => "GBP"
        15 | 16 => "CHF"
        else => "EUR"
      }

      code = match n {
        17 => "381"
        18 => "n/a"
        else => "380"
      }

      write_file("s/{n}.xml", "<o unit='{unit}'><cur>{currency}</cur><type>{code}</type></o>")
    }

    stdout = """
      Learned from 40 of 40 files.
      The schema allows these rare shapes, but they may be mistakes:

      /o: @unit is "12" (1 of 40 files)
        s/10.xml

      /o: type is text, e.g. "n/a" (1 of 40 files)
        s/18.xml

      /o: type is "381" (1 of 40 files)
        s/17.xml

      """

    expect run_command("learn s -o schema --code type") == CommandResult { stdout }
    for percent in [0, 49] {
      expect run_command("learn s -o other --code type --rare {percent}").exit_code == 0
      expect read_file("other") == read_file("schema")
    }
  })
}

fn write_addresses() {
  for n in 10..50 {
    (usual_city, zip, usual_status, fee) =
      [("Bonn", 53111, "open", 0), ("Ulm", 89073, "paid", 5)][n % 2]
    city = if n == 49 { "Kiel" } else { usual_city }
    status = if n == 30 { "Paid" } else { usual_status }
    var xml = "<city>{city}</city><zip>{zip}</zip><status>{status}</status>"
    if n < 40 { xml.add("<fee>{fee}</fee>") }
    write_file("s/{n}.xml", "<order>{xml}</order>")
  }
}

test "--kind takes the place of a field's kinds, or its list and rare codes" with scenarios {
  with_samples(() => {
    write_addresses()
    report = """
      Learned from 40 of 40 files.
      The schema allows these rare shapes, but they may be mistakes:

      /order: status is "Paid" (1 of 40 files)
        s/30.xml

      """

    expect run_command("learn s -o schema").stdout.contains(`city is "Kiel"`)
    expect run_command("learn s -o schema --kind city=text --kind zip=text --kind fee=decimal")
      == CommandResult { stdout: report }
    expect last_block() == """
      /order
        city    text                      # e.g. "Ulm", "Bonn"
        zip     text                      # e.g. "53111", "89073"
        status  "Paid" | "open" | "paid"
        fee?    decimal                   # in 30 of 40, e.g. "0", "5"
      """

    write_file(
      "new/a.xml",
      "<order><city>London</city><zip>SW1A 1AA</zip><status>open</status><fee>7.50</fee></order>",
    )
    write_file(
      "new/b.xml",
      "<order><city>Bonn</city><zip>53111</zip><status>void</status><fee>7,50</fee></order>",
    )
    stdout = """
      new/b.xml: /order: status is text "void", not "Paid" | "open" | "paid"
      new/b.xml: /order: fee is text "7,50", not decimal
      1 of 2 files passed.

      """

    expect run_command("check schema new") == CommandResult { exit_code: 1, stdout }
  })
}

test "--kind matches in any block and namespace, and may be given twice" with scenarios {
  with_samples(() => {
    write_file(
      "a.xml",
      `<o xmlns="urn:o" xmlns:p="urn:p" id="1" n="4"><id>2</id><n>3</n><part><p:id>5</p:id></part></o>`,
    )
    expect run_command(
      "learn a.xml -o schema --kind id=text --kind @n=decimal --kind id=text"
    ).exit_code == 0
    blocks = """
      namespace "urn:o"
      namespace p "urn:p"

      document
        o

      /o
        @id   integer  # e.g. "1"
        @n    decimal  # e.g. "4"
        id    text     # e.g. "2"
        n     integer  # e.g. "3"
        part

      o/part
        p:id  text  # e.g. "5"

      """

    expect read_file("schema") is some(text) and text.ends_with(blocks)
  })
}

test "a --kind that's at fault is named, and nothing is saved" with scenarios {
  (options, message) = each(
    ("@postcode=text", "matches no field: @postcode=text"),
    ("a=date --kind postcode=text --kind p:o=text", "matches no field: a=date, p:o=text"),
    (
      "postcode=string",
      "postcode=string isn't NAME=KIND, where KIND is boolean, integer, decimal, date, time, datetime or text",
    ),
    (
      "postcode=text --kind postcode=decimal",
      "postcode=decimal conflicts with --kind postcode=text",
    ),
    ("postcode=text --code postcode", "postcode=text conflicts with --code postcode"),
  )

  with_samples(() => {
    write_file("schema", "old")
    write_file("a.xml", "<o><postcode>53111</postcode></o>")
    expect run_command("learn a.xml -o schema --kind {options}") == refusal("--kind {message}")
    expect read_file("schema") == "old"
  })
}

test "under --kind, a field keeps `empty` and its other rare shapes" with scenarios {
  with_samples(() => {
    for n in 10..46 { write_file("s/{n}.xml", "<r><zip>{n}</zip></r>") }
    write_file("s/1.xml", "<r><zip/></r>")
    write_file("s/2.xml", "<r><zip>SW1A</zip></r>")
    write_file("s/3.xml", "<r><zip>1</zip><zip>2</zip></r>")
    write_file("s/4.xml", "<r/>")
    usual = run_command("learn s -o schema")
    expect usual.stdout.count(" zip is ") == 4
    expect run_command("learn s -o schema --kind zip=text") == usual
    expect last_block().starts_with("/r\n  zip*  empty | text  # in 39 of 40, e.g. ")
    expect run_command("check schema s") == CommandResult { stdout: "40 of 40 files passed.\n" }
  })
}

test "a --kind that would fail a sample is refused, with the files" with scenarios {
  with_samples(() => {
    write_file("schema", "old")
    write_file("s/1.xml", `<o xmlns="urn:o"><fee>1</fee><i><fee>n/a</fee></i></o>`)
    write_file("s/2.xml", `<o xmlns="urn:o"><fee>7.50</fee><i><fee/></i></o>`)
    write_file("s/3\n.xml", `<o xmlns="urn:o"><i><fee>n/a</fee></i></o>`)
    stderr = """
      /o: --kind fee=integer doesn't take decimal, e.g. "7.50"
        s/2.xml
      o/i: --kind fee=integer doesn't take text, e.g. "n/a"
        s/1.xml
        s/3\u{fffd}.xml
      xmlschema: those samples would fail the schema, so it wasn't saved

      """

    expect run_command("learn s -o schema --kind fee=integer")
      == CommandResult { exit_code: 2, stderr }
    expect read_file("schema") == "old"
  })
}

const external_dtd = `<!DOCTYPE o SYSTEM "o.dtd"`

test "a file with an unknown entity in an attribute is named, and refused" with scenarios {
  with_samples(() => {
    write_file("s/a.xml", external_dtd + `><o city="M&uuml;nchen"/>`)
    write_file("s/b.xml", external_dtd + `><o city="Bonn"/>`)
    write_file("s/c.xml", external_dtd + ` [<!ENTITY k "K&ouml;ln">]><o city="&k;"/>`)
    write_file("s/d.xml", external_dtd + ` [<!ATTLIST o city CDATA "F&uuml;rth">]><o/>`)
    write_file("s/e.xml", external_dtd + `><o xmlns:p="urn:&auml;" city="Ulm"/>`)
    write_file("s/f.xml", `<!DOCTYPE o [<!ENTITY % e SYSTEM "e.ent">%e;]><o city="&euro;"/>`)
    stdout = """
      s/a.xml: left out, as it isn't XML: undefined entity &uuml;: line 1, column 27
      s/c.xml: left out, as it isn't XML: undefined entity &ouml;: line 1, column 53
      s/d.xml: left out, as it isn't XML: undefined entity &uuml;: line 1, column 51
      s/e.xml: left out, as it isn't XML: undefined entity &auml;: line 1, column 27
      s/f.xml: left out, as it isn't XML: undefined entity &euro;: line 1, column 46
      Learned from 1 of 6 files.
      {too_few}
      """

    expect run_command("learn s -o schema --code @city") == CommandResult { exit_code: 1, stdout }
    expect last_block() == "/o\n  @city  \"Bonn\""
    expect run_command("learn s/f.xml -o other").exit_code == 2

    write_file("schema", "document\n  o\n/o\n  @qty  integer\n")
    write_file("new", external_dtd + `><o qty="1&frac12;"/>`)
    expect run_command("check schema new") == CommandResult {
      exit_code: 1,
      stdout: "new: isn't XML: undefined entity &frac12;: line 1, column 27\n0 of 1 file passed.\n",
    }
  })
}

test "known entities are read, and comments and CDATA use none" with scenarios {
  with_samples(() => {
    write_file("schema", "document\n  o  empty | text\n/o\n" + `  @c  "Mün" | "a&b<" | "&uuml;"`)
    write_file("new/a.xml", external_dtd + `><o c="M&#252;n"/>`)
    write_file("new/b.xml", external_dtd + ` [<!ENTITY uuml "&#252;">]><o c="M&uuml;n"/>`)
    write_file("new/c.xml", external_dtd + `><o c="a&amp;b&lt;"/>`)
    write_file(
      "new/d.xml",
      external_dtd + `><o c="&amp;uuml;"><!-- <x c="&ouml;"/> --><![CDATA[<x c="&auml;"/>]]></o>`,
    )
    expect run_command("check schema new") == CommandResult { stdout: "4 of 4 files passed.\n" }
  })
}

test "a byte order mark wins over the declared encoding" with scenarios {
  with_samples(() => {
    write_file("schema", "document\n  a  \"é\"\n")
    write_file("new/a.xml", "\u{feff}<?xml version='1.0' encoding='windows-1252'?><a>é</a>")
    write_file("new/b.xml", "\u{feff}<?xml version='1.0' encoding='ISO-8859-1'?><a>é</a>")
    write_file("new/c.xml", "<?xml version='1.0' encoding='ISO-8859-1'?><a>é</a>")
    expect run_command("check schema new") == CommandResult {
      exit_code: 1,
      stdout: "new/c.xml: /: a is text \"Ã©\", not \"é\"\n2 of 3 files passed.\n",
    }
  })
}

test "a stylesheet instruction doesn't set the encoding" with scenarios {
  with_samples(() => {
    write_file("a.xml", `<?xml-stylesheet href="a.xsl" encoding="windows-1252"?><a>é</a>`)
    expect run_command("learn a.xml -o schema --code a").exit_code == 0
    expect last_block() == "document\n  a  \"é\""
  })
}

// What a folder's owner may do: nothing, list it but not look at its entries, or the reverse.
const closed_modes = [0, 0x100, 0x40]

fn set_mode(path: Str, mode: Int) { file_details.chmod(system.any_path(path), mode) }

test "a subfolder that can't be read counts as one unreadable file" with scenarios {
  with_samples(() => {
    for name in ["a", "b", "z", "lost+found/1", "lost+found/2"] {
      write_file("s/{name}.xml", "<r/>")
    }

    set_mode("s/lost+found", 0)
    expect run_command("learn s -o schema") == CommandResult {
      exit_code: 1,
      stdout: "s/lost+found: left out, as it can't be read: access is denied\n"
        + "Learned from 3 of 4 files.\n{too_few}",
    }

    expect run_command("check schema s") == CommandResult {
      exit_code: 1,
      stdout: "s/lost+found: can't be read: access is denied\n3 of 4 files passed.\n",
    }
  })
}

test "a folder that's named on the command line has to be readable" with scenarios {
  operands = each("s/closed", "s s/closed", "s/closed/ s")
  with_samples(() => {
    write_file("schema", "document\n  r\n")
    for name in ["a", "closed/b"] { write_file("s/{name}.xml", "<r/>") }
    set_mode("s/closed", each(closed_modes))
    for command in ["learn {operands} -o schema", "check schema {operands}"] {
      ended = run_command(command)
      expect ended.exit_code == 2 and ended.stdout == ""
      expect ended.stderr.contains("s/closed") and ended.stderr.ends_with(": access is denied\n")
    }

    expect read_file("schema") == "document\n  r\n"
  })
}

// A tree that's being made up, how many of its files can be read, and what has to be named.
data DrawnTree { rng: random.Rng, readable: Int, unreadable: List<Text> }

// Whatever is below a closed folder is hidden, and isn't counted or named.
fn DrawnTree.fill(edit self, folder: Str, depth: Int, is_hidden: Bool) {
  write_file("{folder}/notes.txt", "hi")
  for name in ["a", "a.xml", "b.xml"] {
    path = "{folder}/{name}"
    is_folder = depth < 3 and @rng.below(2) == 0
    if not is_folder and name == "a" { continue }

    is_closed = @rng.below(3) == 0
    if is_folder {
      @fill(path, depth + 1, is_hidden or is_closed)
    } else {
      write_file(path, "<r/>")
    }

    if is_closed {
      set_mode(path, if is_folder { closed_modes[@rng.below(3)] } else { 0 })
    }

    if is_hidden { continue }
    if is_closed { @unreadable.push(path) } else if not is_folder { @readable += 1 }
  }
}

test "all that can be read is, and all the rest is named once" (seed: u64) with scenarios {
  with_samples(() => {
    write_file("s/good.xml", "<r/>")
    var tree = DrawnTree { rng: random.new(seed), readable: 1, unreadable: [] }
    tree.fill("s", 0, false)
    operands = ["s", "s/", "s s"][tree.rng.below(3)]

    named = tree.unreadable.sorted()
    exit_code = min(named.size, 1)
    share = "{tree.readable} of {(tree.readable + named.size).with_noun("file", "files")}"
    left_out = named.map(path => "{path}: left out, as it can't be read: access is denied\n")
    expect run_command("learn {operands} -o schema --rare 0")
      == CommandResult { exit_code, stdout: "{left_out.join("")}Learned from {share}.\n" }

    failed = named.map(path => "{path}: can't be read: access is denied\n")
    expect run_command("check schema {operands}")
      == CommandResult { exit_code, stdout: "{failed.join("")}{share} passed.\n" }
  })
}
