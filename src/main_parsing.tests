// How the commands read entities and encodings.
import server/scenarios { CommandResult, run_command, write_file }
import ./main { last_block, on_empty_disk, too_few }

const external_dtd = `<!DOCTYPE o SYSTEM "o.dtd"`

test "a file with an unknown entity in an attribute is named, and refused" with scenarios {
  on_empty_disk(() => {
    write_file("s/a.xml", external_dtd + `><o city="M&uuml;nchen"/>`)
    write_file("s/b.xml", external_dtd + `><o city="Bonn"/>`)
    write_file("s/c.xml", external_dtd + ` [<!ENTITY k "K&ouml;ln">]><o city="&k;"/>`)
    write_file("s/d.xml", external_dtd + ` [<!ATTLIST o city CDATA "F&uuml;rth">]><o/>`)
    write_file("s/e.xml", external_dtd + `><o xmlns:p="urn:&auml;" city="Ulm"/>`)
    write_file("s/f.xml", `<!DOCTYPE o [<!ENTITY % e SYSTEM "e.ent">%e;]><o city="&euro;"/>`)
    stdout = """
      s/a.xml: left out, as it isn't XML: undefined entity &uuml;: line 1, column 27
      s/c.xml: left out, as it isn't XML: undefined entity &ouml;: line 1, column 53
      s/d.xml: left out, as it isn't XML: undefined entity &uuml;: line 1, column 51
      s/e.xml: left out, as it isn't XML: undefined entity &auml;: line 1, column 27
      s/f.xml: left out, as it isn't XML: undefined entity &euro;: line 1, column 46
      Learned from 1 of 6 files.
      {too_few}
      """

    expect run_command("learn s -o schema --code @city") == CommandResult { exit_code: 1, stdout }
    expect last_block() == "/o\n  @city  \"Bonn\""
    expect run_command("learn s/f.xml -o other").exit_code == 2

    write_file("schema", "document\n  o\n/o\n  @qty  integer\n")
    write_file("new", external_dtd + `><o qty="1&frac12;"/>`)
    expect run_command("check schema new") == CommandResult {
      exit_code: 1,
      stdout: "new: isn't XML: undefined entity &frac12;: line 1, column 27\n0 of 1 file passed.\n",
    }
  })
}

test "known entities are read, and comments and CDATA use none" with scenarios {
  on_empty_disk(() => {
    write_file("schema", "document\n  o  empty | text\n/o\n" + `  @c  "Mün" | "a&b<" | "&uuml;"`)
    write_file("new/a.xml", external_dtd + `><o c="M&#252;n"/>`)
    write_file("new/b.xml", external_dtd + ` [<!ENTITY uuml "&#252;">]><o c="M&uuml;n"/>`)
    write_file("new/c.xml", external_dtd + `><o c="a&amp;b&lt;"/>`)
    write_file(
      "new/d.xml",
      external_dtd + `><o c="&amp;uuml;"><!-- <x c="&ouml;"/> --><![CDATA[<x c="&auml;"/>]]></o>`,
    )
    expect run_command("check schema new") == CommandResult { stdout: "4 of 4 files passed.\n" }
  })
}

test "a default that's declared after a parameter entity is used is ignored" with scenarios {
  on_empty_disk(() => {
    write_file(
      "a.xml",
      `<!DOCTYPE o [<!ATTLIST o b CDATA "1"><!ENTITY % e SYSTEM "e.ent">%e;`
        + `<!ATTLIST o c CDATA "2">]><o/>`,
    )
    expect run_command("learn a.xml -o schema").exit_code == 0
    expect last_block() == "/o\n  @b  integer  # e.g. \"1\""
  })
}

test "a byte order mark wins over the declared encoding" with scenarios {
  on_empty_disk(() => {
    write_file("schema", "document\n  a  \"é\"\n")
    write_file("new/a.xml", "\u{feff}<?xml version='1.0' encoding='windows-1252'?><a>é</a>")
    write_file("new/b.xml", "\u{feff}<?xml version='1.0' encoding='ISO-8859-1'?><a>é</a>")
    write_file("new/c.xml", "<?xml version='1.0' encoding='ISO-8859-1'?><a>é</a>")
    expect run_command("check schema new") == CommandResult {
      exit_code: 1,
      stdout: "new/c.xml: /: a is text \"Ã©\", not \"é\"\n2 of 3 files passed.\n",
    }
  })
}

test "a stylesheet instruction doesn't set the encoding" with scenarios {
  on_empty_disk(() => {
    write_file("a.xml", `<?xml-stylesheet href="a.xsl" encoding="windows-1252"?><a>é</a>`)
    expect run_command("learn a.xml -o schema --code a").exit_code == 0
    expect last_block() == "document\n  a  \"é\""
  })
}
