// What `--kind` does to the schema and the report, and when it's refused.
import server/scenarios { CommandResult, read_file, run_command, write_file }
import ./main { last_block, on_empty_disk, refusal }

fn write_addresses() {
  for n in 10..50 {
    (usual_city, zip, usual_status, fee) =
      [("Bonn", 53111, "open", 0), ("Ulm", 89073, "paid", 5)][n % 2]
    city = if n == 49 { "Kiel" } else { usual_city }
    status = if n == 30 { "Paid" } else { usual_status }
    var xml = "<city>{city}</city><zip>{zip}</zip><status>{status}</status>"
    if n < 40 { xml.add("<fee>{fee}</fee>") }
    write_file("s/{n}.xml", "<order>{xml}</order>")
  }
}

test "--kind takes the place of a field's kinds, or its list and rare codes" with scenarios {
  on_empty_disk(() => {
    write_addresses()
    report = """
      Learned from 40 of 40 files.
      The schema allows these rare shapes, but they may be mistakes:

      /order: status is "Paid" (1 of 40 files)
        s/30.xml

      """

    expect run_command("learn s -o schema").stdout.contains(`city is "Kiel"`)
    expect run_command("learn s -o schema --kind city=text --kind zip=text --kind fee=decimal")
      == CommandResult { stdout: report }
    expect last_block() == """
      /order
        city    text                      # e.g. "Ulm", "Bonn"
        zip     text                      # e.g. "53111", "89073"
        status  "Paid" | "open" | "paid"
        fee?    decimal                   # in 30 of 40, e.g. "0", "5"
      """

    write_file(
      "new/a.xml",
      "<order><city>London</city><zip>SW1A 1AA</zip><status>open</status><fee>7.50</fee></order>",
    )
    write_file(
      "new/b.xml",
      "<order><city>Bonn</city><zip>53111</zip><status>void</status><fee>7,50</fee></order>",
    )
    stdout = """
      new/b.xml: /order: status is text "void", not "Paid" | "open" | "paid"
      new/b.xml: /order: fee is text "7,50", not decimal
      1 of 2 files passed.

      """

    expect run_command("check schema new") == CommandResult { exit_code: 1, stdout }
  })
}

test "--kind matches in any block and namespace, and may be given twice" with scenarios {
  on_empty_disk(() => {
    write_file(
      "a.xml",
      `<o xmlns="urn:o" xmlns:p="urn:p" id="1" n="4"><id>2</id><n>3</n><part><p:id>5</p:id></part></o>`,
    )
    expect run_command(
      "learn a.xml -o schema --kind id=text --kind @n=decimal --kind id=text"
    ).exit_code == 0
    blocks = """
      namespace "urn:o"
      namespace p "urn:p"

      document
        o

      /o
        @id   integer  # e.g. "1"
        @n    decimal  # e.g. "4"
        id    text     # e.g. "2"
        n     integer  # e.g. "3"
        part

      o/part
        p:id  text  # e.g. "5"

      """

    expect read_file("schema") is some(text) and text.ends_with(blocks)
  })
}

test "under --kind, a field keeps `empty` and its other rare shapes" with scenarios {
  on_empty_disk(() => {
    for n in 10..46 { write_file("s/{n}.xml", "<r><zip>{n}</zip></r>") }
    write_file("s/1.xml", "<r><zip/></r>")
    write_file("s/2.xml", "<r><zip>SW1A</zip></r>")
    write_file("s/3.xml", "<r><zip>1</zip><zip>2</zip></r>")
    write_file("s/4.xml", "<r/>")
    usual = run_command("learn s -o schema")
    expect usual.stdout.count(" zip is ") == 4
    expect run_command("learn s -o schema --kind zip=text") == usual
    expect last_block().starts_with("/r\n  zip*  empty | text  # in 39 of 40, e.g. ")
    expect run_command("check schema s") == CommandResult { stdout: "40 of 40 files passed.\n" }
  })
}

test "an empty value fits any --kind, and text doesn't fit a decimal" with scenarios {
  on_empty_disk(() => {
    write_file("s/a.xml", "<o><zip>53111</zip><fee>n/a</fee></o>")
    write_file("s/b.xml", "<o><zip/><fee>5</fee></o>")
    expect run_command("learn s -o schema --kind zip=text").exit_code == 0
    expect last_block() == """
      /o
        zip  empty | text    # e.g. "53111"
        fee  integer | text  # e.g. "5", "n/a"
      """

    stderr = """
      /o: --kind fee=decimal doesn't take text, e.g. "n/a"
        s/a.xml
      xmlschema: those samples would fail the schema, so it wasn't saved

      """

    expect run_command("learn s -o schema --kind fee=decimal")
      == CommandResult { exit_code: 2, stderr }
  })
}

test "a --kind that's at fault is named, and nothing is saved" with scenarios {
  (options, message) = each(
    ("@postcode=text", "matches no field: @postcode=text"),
    ("a=date --kind postcode=text --kind p:o=text", "matches no field: a=date, p:o=text"),
    (
      "postcode=string",
      "postcode=string isn't NAME=KIND, where KIND is boolean, integer, decimal, date, time, datetime or text",
    ),
    (
      "postcode=text --kind postcode=decimal",
      "postcode=decimal conflicts with --kind postcode=text",
    ),
    ("postcode=text --code postcode", "postcode=text conflicts with --code postcode"),
  )

  on_empty_disk(() => {
    write_file("schema", "old")
    write_file("a.xml", "<o><postcode>53111</postcode></o>")
    expect run_command("learn a.xml -o schema --kind {options}") == refusal("--kind {message}")
    expect read_file("schema") == "old"
  })
}

test "a --kind that would fail a sample is refused, with the files" with scenarios {
  on_empty_disk(() => {
    write_file("schema", "old")
    write_file("s/1.xml", `<o xmlns="urn:o"><fee>1</fee><i><fee>n/a</fee></i></o>`)
    write_file("s/2.xml", `<o xmlns="urn:o"><fee>7.50</fee><i><fee/></i></o>`)
    write_file("s/3\n.xml", `<o xmlns="urn:o"><i><fee>n/a</fee></i></o>`)
    stderr = """
      /o: --kind fee=integer doesn't take decimal, e.g. "7.50"
        s/2.xml
      o/i: --kind fee=integer doesn't take text, e.g. "n/a"
        s/1.xml
        s/3\u{fffd}.xml
      xmlschema: those samples would fail the schema, so it wasn't saved

      """

    expect run_command("learn s -o schema --kind fee=integer")
      == CommandResult { exit_code: 2, stderr }
    expect read_file("schema") == "old"
  })
}
