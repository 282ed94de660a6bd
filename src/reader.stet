// Reads the text that writer.stet writes, which a person may have edited since.
import json
import ./elements { Place, document_place }
import ./kinds { Kind }
import ./names { Namespaces }
import ./schema { Rule, Schema, Slot }

pub data SchemaFile { schema: Schema = Schema {}, namespaces: Namespaces = Namespaces {} }

pub table Mistake    | message: Str {
  bad_namespace      | `expected namespace "URI" or namespace PREFIX "URI"`
  late_namespace     | "namespaces have to come before the first block"
  repeated_namespace | "this namespace or prefix is already declared"
  bad_heading        | "expected document, /ROOT or PARENT/ELEMENT"
  repeated_block     | "there's already a block for this element"
  outside_block      | "an indented line has to follow a heading"
  bad_name           | "this name is malformed, or its prefix isn't declared"
  repeated_name      | "this name is already in the block"
  bad_kind           | "the kinds are empty, boolean, integer, decimal, date, time, datetime and text"
  bad_code           | `a code is one JSON string, such as "EUR"`
  empty_code         | "a code can't be empty, but the kind `empty` allows that"
  padded_code        | "a code can't have whitespace around its value"
  unclosed_group     | "the `any order` before this hasn't been closed"
  unopened_group     | "there's no `any order` to close"
  no_document        | "the schema ends without a document block"
}

pub data BadSchema { line_number: Int, mistake: Mistake }

// `place` is the block that's being read, and `group` is the step of an open `any order`.
data Reader { file: SchemaFile = SchemaFile {}, place: Place? = none, group: Int? = none }

pub fn read_schema(text: Str) -> SchemaFile {
  var reader = Reader {}, line_number = 1
  for index, line in text.trim_prefix("\u{feff}").lines() {
    line_number = index + 1
    reader.add_line(line) catch mistake { fail BadSchema { line_number, mistake } }
  }

  if reader.group is not none { fail BadSchema { line_number, mistake: :unclosed_group } }
  if not reader.file.schema.rules.has(document_place) {
    fail BadSchema { line_number, mistake: :no_document }
  }

  reader.file
}

fn Reader.add_line(edit self, line: Str) {
  // A URI may have a # in it, so these lines can't end with a comment.
  if line.strip_prefix("namespace ") is some(rest) { return @declare(rest.trim()) }

  content = split_unquoted(line, '#')[0].trim_end()
  if content.is_empty() { return }
  if content[0].is_space() { @add_to_block(content) } else { @start_block(content) }
}

fn Reader.declare(edit self, declaration: Str) {
  if @place is not none { fail Mistake.late_namespace }
  quote_at = declaration.find('"') else fail Mistake.bad_namespace
  prefix = declaration[..quote_at].trim()
  uri = json.try_decode<Text>(declaration[quote_at..]) else fail Mistake.bad_namespace

  edit namespaces = @file.namespaces
  if prefix.is_empty() {
    if namespaces.default_uri != "" { fail Mistake.repeated_namespace }
    namespaces.default_uri = uri
  } else {
    if namespaces.prefixes.any((known, taken) => known == uri or taken == prefix) {
      fail Mistake.repeated_namespace
    }

    namespaces.prefixes[uri] = prefix
  }
}

fn Reader.resolve(self, spelled: Str) -> Text {
  @file.namespaces.resolve(spelled) else fail Mistake.bad_name
}

fn Reader.start_block(edit self, heading: Str) {
  if @group is not none { fail Mistake.unclosed_group }
  place = match heading.cut('/') {
    ("document", none) => document_place
    (_, none) => fail Mistake.bad_heading
    ("", some(name)) => document_place.child(@resolve(name))
    (parent, some(name)) => Place { parent: @resolve(parent), name: @resolve(name) }
  }

  if @file.schema.rules.has(place) { fail Mistake.repeated_block }
  @file.schema.rules[place] = Rule {}
  @place = place
}

fn Reader.add_to_block(edit self, content: Str) {
  place = @place else fail Mistake.outside_block
  position = @file.schema.rules[place].slots.size
  words = content.words().list()
  match words {
    ["any", "order", `{`] => {
      if @group is not none { fail Mistake.unclosed_group }
      @group = position
    }
    ["}"] => if @group.take() is none { fail Mistake.unopened_group }
    else => {
      (spelled, mark) = split_mark(words[0])
      name = @resolve(spelled)
      edit slots = @file.schema.rules[place].slots
      if slots.has(name) { fail Mistake.repeated_name }
      (kinds, codes) = parse_choices(content.trim_start().trim_prefix(words[0]))
      slots[name] = Slot {
        is_required: mark is "" | "+",
        may_repeat: mark is "+" | "*",
        kinds,
        codes,
        step: @group else position,
      }
    }
  }
}

fn split_mark(label: Str) -> (Str, Str) {
  last = label.last_bytes(1)
  if last is "?" | "+" | "*" { (label.trim_suffix(last), last) } else { (label, "") }
}

fn parse_choices(text: Str) -> (List<Kind>, Set<Text>) {
  if text.is_empty() { return ([:empty], Set()) }

  var kinds = List<Kind>(), codes = Set<Text>()
  for part in split_unquoted(text, '|') {
    choice = part.trim()
    if choice.starts_with(`"`) {
      codes.add(parse_code(choice))
    } else {
      kinds.push(Kind.from_name(choice) else fail Mistake.bad_kind)
    }
  }

  (kinds, codes)
}

fn parse_code(quoted: Str) -> Text {
  // The other decoders would take half a surrogate pair for U+FFFD, and so let that value pass.
  code = json.decode_strict<Text>(quoted) catch _ { fail Mistake.bad_code }
  if code.is_empty() { fail Mistake.empty_code }
  if code != code.trim() { fail Mistake.padded_code }
  code
}

// Splits at each separator that isn't inside a JSON string.
fn split_unquoted(text: Str, separator: u8) -> List<Str> {
  var parts = List<Str>(), start = 0, is_quoted = false, is_escaped = false
  for at, byte in text.bytes {
    if byte == separator and not is_quoted {
      parts.push(text[start..at])
      start = at + 1
    }

    if byte == '"' and not is_escaped { is_quoted = not is_quoted }
    is_escaped = is_quoted and byte == '\\' and not is_escaped
  }

  parts.push(text[start..])
  parts
}
