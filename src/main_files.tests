// Which files the commands read, and which they may write.
import file_details
import random
import system
import server/scenarios { CommandResult, read_file, read_file_bytes, run_command, write_file }
import ./main {
  first_order, on_empty_disk, order_schema, refusal, second_order, too_few, with_samples,
}

test "learn finds the samples, however they're named and ordered" with scenarios {
  operands = each("in", "in/ in/a.xml", "in/a.xml in/more", "in/more/b.XML in/a.xml")
  with_samples(() => {
    expect run_command("learn {operands} -o schema")
      == CommandResult { stdout: "Learned from 2 of 2 files.\n{too_few}" }
    expect read_file("schema") == order_schema
  })
}

test "a sample that isn't XML is named, and left out" with scenarios {
  with_samples(() => {
    write_file("in/cut.xml", "<order><extra/>")
    expect run_command("learn in -o schema") == CommandResult {
      exit_code: 1,
      stdout: "in/cut.xml: left out, as it isn't XML: no element found: line 1, column 15\n"
        + "Learned from 2 of 3 files.\n{too_few}",
    }

    expect read_file("schema") == order_schema
  })
}

// What a folder's owner may do: nothing, list it but not look at its entries, or the reverse.
const closed_modes = [0, 0x100, 0x40]

fn set_mode(path: Str, mode: Int) { file_details.chmod(system.any_path(path), mode) }

test "a subfolder that can't be read counts as one unreadable file" with scenarios {
  on_empty_disk(() => {
    for name in ["a", "b", "z", "lost+found/1", "lost+found/2"] {
      write_file("s/{name}.xml", "<r/>")
    }

    set_mode("s/lost+found", 0)
    expect run_command("learn s -o schema") == CommandResult {
      exit_code: 1,
      stdout: "s/lost+found: left out, as it can't be read: access is denied\n"
        + "Learned from 3 of 4 files.\n{too_few}",
    }

    expect run_command("check schema s") == CommandResult {
      exit_code: 1,
      stdout: "s/lost+found: can't be read: access is denied\n3 of 4 files passed.\n",
    }
  })
}

test "a folder that's named on the command line has to be readable" with scenarios {
  operands = each("s/closed", "s s/closed", "s/closed/ s")
  on_empty_disk(() => {
    write_file("schema", "document\n  r\n")
    for name in ["a", "closed/b"] { write_file("s/{name}.xml", "<r/>") }
    set_mode("s/closed", each(closed_modes))
    for command in ["learn {operands} -o schema", "check schema {operands}"] {
      ended = run_command(command)
      expect ended.exit_code == 2 and ended.stdout == ""
      expect ended.stderr.contains("s/closed") and ended.stderr.ends_with(": access is denied\n")
    }

    expect read_file("schema") == "document\n  r\n"
  })
}

// A tree that's being made up, how many of its files can be read, and what has to be named.
data DrawnTree { rng: random.Rng, readable: Int, unreadable: List<Text> }

// Whatever is below a closed folder is hidden, and isn't counted or named.
fn DrawnTree.fill(edit self, folder: Str, depth: Int, is_hidden: Bool) {
  write_file("{folder}/notes.txt", "hi")
  for name in ["a", "a.xml", "b.xml"] {
    path = "{folder}/{name}"
    is_folder = depth < 3 and @rng.below(2) == 0
    if not is_folder and name == "a" { continue }

    is_closed = @rng.below(3) == 0
    if is_folder {
      @fill(path, depth + 1, is_hidden or is_closed)
    } else {
      write_file(path, "<r/>")
    }

    if is_closed {
      set_mode(path, if is_folder { closed_modes[@rng.below(3)] } else { 0 })
    }

    if is_hidden { continue }
    if is_closed { @unreadable.push(path) } else if not is_folder { @readable += 1 }
  }
}

test "all that can be read is, and all the rest is named once" (seed: u64) with scenarios {
  on_empty_disk(() => {
    write_file("s/good.xml", "<r/>")
    var tree = DrawnTree { rng: random.new(seed), readable: 1, unreadable: [] }
    tree.fill("s", 0, false)
    operands = ["s", "s/", "s s"][tree.rng.below(3)]

    named = tree.unreadable.sorted()
    exit_code = min(named.size, 1)
    share = "{tree.readable} of {(tree.readable + named.size).with_noun("file", "files")}"
    left_out = named.map(path => "{path}: left out, as it can't be read: access is denied\n")
    expect run_command("learn {operands} -o schema --rare 0")
      == CommandResult { exit_code, stdout: "{left_out.join("")}Learned from {share}.\n" }

    failed = named.map(path => "{path}: can't be read: access is denied\n")
    expect run_command("check schema {operands}")
      == CommandResult { exit_code, stdout: "{failed.join("")}{share} passed.\n" }
  })
}

test "with nothing to learn from, the old schema is kept" with scenarios {
  with_samples(() => {
    write_file("schema", "old")
    write_file("other/notes.txt", "hi")
    expect run_command("learn in x -o schema") == refusal("\"x\": no such file or folder")
    expect run_command("learn other -o schema") == refusal("found no .xml files")
    expect run_command("learn in/notes.txt -o schema").exit_code == 2
    expect read_file("schema") == "old"
  })
}

test "an old schema or an empty file is replaced" with scenarios {
  before = each("", "# <order> files\ndocument\n  a\n", "document\n  a  # <a>\n")
  with_samples(() => {
    write_file("schema", before)
    expect run_command("learn in -o schema").exit_code == 0
    expect read_file("schema") == order_schema
  })
}

test "a sample is never overwritten" with scenarios {
  with_samples(() => {
    write_file("sample", first_order)
    refused = refusal("the schema can't be saved over a sample, or as a .xml file")
    expect run_command("learn -o in/a.xml in/more/b.XML") == refused
    expect run_command("learn sample -o ./sample") == refused
    expect read_file("in/a.xml") == first_order and read_file("sample") == first_order
  })
}

test "`learn -o *.ubl` doesn't overwrite the first sample" with scenarios {
  on_empty_disk(() => {
    write_file("1.ubl", first_order)
    write_file("2.ubl", second_order)
    expect run_command("learn -o 1.ubl 2.ubl")
      == refusal("the schema can't be saved over a sample, or as a .xml file")
    expect read_file("1.ubl") == first_order
  })
}

test "no XML file is overwritten, whatever its name, its encoding or the operands" with scenarios {
  name = each("a", "a.ubl", "a.schema", "in/a.txt", "in/c.xml")
  operands = each("in", "in/a.xml", "{name} in")
  contents = each(
    concat([first_order]),
    concat(["\u{feff}<?xml version='1.0'?><a/>"]),
    concat(["\r\n <!-- cut short"]),
    concat([[0xff, 0xfe], "<\0a\0/\0>\0"]),
    concat([[0xfe, 0xff], "\0<\0a\0/\0>"]),
  )

  with_samples(() => {
    write_file(name, contents)
    expect run_command("learn {operands} -o {name}").exit_code == 2
    expect read_file_bytes(name) == contents
  })
}
