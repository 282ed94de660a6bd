// How the commands learn, report and check lists of codes.
import server/scenarios { CommandResult, read_file, run_command, write_file }
import ./main { last_block, on_empty_disk, refusal, with_samples }

fn write_orders() {
  for n in 10..50 {
    status = match n {
      10 => " open "
      11..=29 => "open"
      49 => "Paid"
      else => "paid"
    }

    var xml = "<status>{status}</status><qty>{if n == 17 { "n/a" } else { "2" }}</qty>"
    if n < 29 { xml.add(["<via>sea</via>", "<via>air</via>"][n % 2]) }
    if n < 30 { xml.add(["<box>L</box>", "<box>S</box>"][n % 2]) }
    if 30 <= n < 40 { xml.add("<box/>") }
    write_file("s/{n}.xml", "<order>{xml}</order>")
  }
}

test "lists of codes are learned, and deliveries are held to them" with scenarios {
  on_empty_disk(() => {
    write_orders()
    report = """
      Learned from 40 of 40 files.
      The schema allows these rare shapes, but they may be mistakes:

      /order: status is "Paid" (1 of 40 files)
        s/49.xml

      /order: qty is text, e.g. "n/a" (1 of 40 files)
        s/17.xml

      """

    expect run_command("learn s -o schema") == CommandResult { stdout: report }
    expect last_block() == """
      /order
        status  "Paid" | "open" | "paid"
        qty     integer | text            # e.g. "2", "n/a"
        via?    text                      # in 19 of 40, e.g. "air", "sea"
        box?    empty | "L" | "S"         # in 30 of 40
      """

    write_file(
      "new/a.xml",
      "<order><status>void</status><qty>9</qty><via>rail</via><box>7</box></order>",
    )
    write_file("new/b.xml", "<order><status>\n paid\n</status><qty>9</qty><box/></order>")
    write_file("new/c.xml", "<order><status/><qty>9</qty></order>")
    stdout = """
      new/a.xml: /order: status is text "void", not "Paid" | "open" | "paid"
      new/a.xml: /order: box is integer "7", not empty | "L" | "S"
      new/c.xml: /order: status is empty, not "Paid" | "open" | "paid"
      1 of 3 files passed.

      """

    expect run_command("check schema new") == CommandResult { exit_code: 1, stdout }
  })
}

test "--max-codes goes from 0, which gives no lists, to 1000" with scenarios {
  on_empty_disk(() => {
    write_orders()
    plain = run_command("learn s -o schema --max-codes 0")
    expect plain.exit_code == 0 and not plain.stdout.contains("Paid")
    expect last_block().contains("status  text            # e.g. ")
    expect last_block().contains("box?    empty | text    # in 30 of 40, e.g. ")
    expect run_command("learn s -o schema --max-codes 1000").exit_code == 0
    expect run_command("learn s -o schema --max-codes 1001").exit_code == 2
    expect run_command("learn s -o schema --max-codes -1").exit_code == 2
  })
}

test "--code gives a list to a child or an attribute, whatever its codes are" with scenarios {
  on_empty_disk(() => {
    write_file("a.xml", `<o xmlns="urn:o" t="x" u='#1 | "A"'><t>7</t><t>380</t></o>`)
    write_file("b.xml", `<o xmlns="urn:o" t="x" u="é"><t>07</t><e/></o>`)
    expect run_command("learn a.xml b.xml -o schema --max-codes 0 --code t --code @u").exit_code
      == 0
    expect last_block() == """
      /o
        @t  text                # e.g. "x"
        @u  "#1 | \\"A\\"" | "é"
        t+  "07" | "380" | "7"
        e?                      # in 1 of 2
      """
  })
}

test "--code matches in any block and namespace, and keeps long codes whole" with scenarios {
  on_empty_disk(() => {
    long = "x".repeat(50)
    write_file("a.xml", "<t xmlns:p='urn:p'>1<t/><p:t>{long}</p:t></t>")
    expect run_command("learn a.xml -o schema --code t").exit_code == 0
    expect read_file("schema") is some(text)
      and text.ends_with("document\n  t  \"1\"\n\n/t\n  t\n  p:t  \"{long}\"\n")
  })
}

test "a --code that matches no field with a code is named, and nothing is saved" with scenarios {
  on_empty_disk(() => {
    write_file("schema", "old")
    write_file("a.xml", `<o unit="PCE" xmlns:p="urn:p"><unit/><p:a>1</p:a></o>`)
    expect run_command("learn a.xml -o schema --code unit")
      == refusal("--code matches no field that has a code: unit")
    expect run_command("learn a.xml -o schema --code p:a --code @unit --code @a --code @a")
      == refusal("--code matches no field that has a code: p:a, @a")
    expect read_file("schema") == "old"
  })
}

test "rare codes follow their field's other shapes, and don't change the schema" with scenarios {
  on_empty_disk(() => {
    for n in 10..50 {
      unit = match n {
        10 => "12"
        11 | 12 => "KGM"
        else => "PCE"
      }

      currency = match n {
        13 | 14 => "GBP"
        15 | 16 => "CHF"
        else => "EUR"
      }

      code = match n {
        17 => "381"
        18 => "n/a"
        else => "380"
      }

      write_file("s/{n}.xml", "<o unit='{unit}'><cur>{currency}</cur><type>{code}</type></o>")
    }

    stdout = """
      Learned from 40 of 40 files.
      The schema allows these rare shapes, but they may be mistakes:

      /o: @unit is "12" (1 of 40 files)
        s/10.xml

      /o: type is text, e.g. "n/a" (1 of 40 files)
        s/18.xml

      /o: type is "381" (1 of 40 files)
        s/17.xml

      """

    expect run_command("learn s -o schema --code type") == CommandResult { stdout }
    for percent in [0, 49] {
      expect run_command("learn s -o other --code type --rare {percent}").exit_code == 0
      expect read_file("other") == read_file("schema")
    }
  })
}

const schema_with_codes = """
  document
    o
  /o
    @k?  "a" | "b" | "c" | "d" | "e" | "f" | "g" | "h" | "i" | "j" | "k" | empty
    q*   "n/a" | integer  # or "none"
    c*   "7" | "x  # | y"

  """

test "a value has to pass as a kind, or be a code exactly" with scenarios {
  on_empty_disk(() => {
    write_file("schema", schema_with_codes)
    write_file("good.xml", `<o k=""><q>07</q><q>n/a</q><c>7</c><c>x  # | y</c></o>`)
    write_file("bad.xml", `<o k="z"><q>none</q><q>N/A</q><q>none</q><c>07</c></o>`)
    stdout = """
      bad.xml: /o: @k is text "z", not empty | one of 11 codes
      bad.xml: /o: q is text "none", not integer | "n/a"
      bad.xml: /o: q is text "N/A", not integer | "n/a"
      bad.xml: /o: c is integer "07", not "7" | "x  # | y"
      1 of 2 files passed.

      """

    expect run_command("check schema bad.xml good.xml") == CommandResult { exit_code: 1, stdout }
  })
}

test "wrong values are reported in order, and by kind on a line with no codes" with scenarios {
  on_empty_disk(() => {
    ten = `"j" | "i" | "h" | "g" | "f" | "e" | "d" | "c" | "b" | "\u202e"`
    write_file("schema", "document\n o\n/o\n i+\no/i\n n* integer\n c {ten} | time | date\n")
    write_file("x", "<o><i><c>x</c><c/><n>a</n><n>b</n><c>y</c></i><i><c>x</c></i></o>")
    expect run_command("check schema x").stdout == """
      x: /o/i: c is text "x", not time | date | {ten}
      x: /o/i: c is repeated
      x: /o/i: c is empty, not time | date | {ten}
      x: /o/i: n is text "a", not integer
      x: /o/i: c comes before n
      x: /o/i: c is text "y", not time | date | {ten}
      x: /o/i[2]: c is text "x", not time | date | {ten}
      0 of 1 file passed.

      """
  })
}

test "a mistaken code is reported by its line" with scenarios {
  with_samples(() => {
    write_file("schema", "document\n  o\n/o\n  c  \"EUR\" | \" USD\"\n")
    expect run_command("check schema in")
      == refusal("schema: line 4: a code can't have whitespace around its value")
  })
}
