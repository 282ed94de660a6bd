// The kinds of value that an attribute or an element's text can hold.
import time

pub type Kind = empty | boolean | integer | decimal | date | time | datetime | text

// Whether a value of the kind `found` passes where a schema lists the kind `listed`.
pub table accepts(listed: Kind, found: Kind) -> Bool {
  :text    | :empty   => false
  :text    | _        => true
  :decimal | :integer => true
  _        | _        => listed == found
}

claim every kind: Kind { accepts(kind, kind) }

// A value that has gone missing only passes where the schema says that it may.
claim every kind: Kind { accepts(kind, :empty) == (kind == :empty) }

// Only two kinds take in others, and nothing else passes as a kind that it isn't.
claim every listed: Kind, found: Kind {
  if listed != found {
    accepts(listed, found)
      == ((listed == :decimal and found == :integer) or (listed == :text and found != :empty))
  }
}

// Returns the narrowest kind of a value that has no whitespace around it.
pub fn kind_of(value: Str) -> Kind {
  claim (result == :empty) == value.is_empty()
  claim (result == :boolean) == (value == "true" or value == "false")
  claim (result == :integer) == spells_integer(value.bytes)

  if value.is_empty() { return :empty }
  if value == "true" or value == "false" { return :boolean }
  if is_integer(value) { return :integer }
  if is_decimal(value) { return :decimal }
  if is_date(value) { return :date }
  if is_time(value) { return :time }
  if is_datetime(value) { return :datetime }
  :text
}

spec fn spells_integer(bytes: [u8]) -> Bool {
  bytes.last() is some('0'..='9')
    and every at, byte in bytes { byte is '0'..='9' or (at == 0 and byte is '+' | '-') }
}

fn is_digits(text: Str) -> Bool {
  not text.is_empty() and text.bytes.all(byte => byte.is_digit())
}

fn without_sign(text: Str) -> Str { text.strip_prefix("-") else text.trim_prefix("+") }

fn is_integer(value: Str) -> Bool { is_digits(without_sign(value)) }

fn is_decimal(value: Str) -> Bool {
  (number, exponent) = if value.has('E') { value.cut('E') } else { value.cut('e') }
  if exponent is some(power) and not is_integer(power) { return false }
  (whole, fraction) = without_sign(number).cut('.')
  is_digits(whole + (fraction else ""))
}

// A date's offset needs its colon, since 2026-03-01-0001 is more likely a serial number.
fn is_date(value: Str) -> Bool {
  offset = value.last_bytes(6)
  zone = if offset.size == 6 and is_offset(offset.bytes) { offset } else { "Z" }
  time.Date.parse(value.trim_suffix(zone)) is not none
}

const signs = ascii_set("+-")

fn is_time(value: Str) -> Bool {
  sign_at = value.find_in(signs) else return is_clock(value.trim_suffix("Z"))
  is_clock(value[..sign_at]) and is_offset(value.bytes[sign_at..])
}

// ISO 8601 also has the end of the day, leap seconds and a decimal comma, which TimeOfDay doesn't.
fn is_clock(clock: Str) -> Bool {
  if not clock.has(':') { return false }
  clock is "24:00" | "24:00:00"
    or time.TimeOfDay.parse(clock.replace(":59:60", ":59:59").replace(",", ".")) is not none
}

// Such as +01:00, +0100 or +01.
fn is_offset(offset: [u8]) -> Bool {
  match offset {
    ['+' | '-', a, b, ':', c, d] | ['+' | '-', a, b, c, d] =>
      time.TimeOfDay.parse([a, b, ':', c, d]) is not none
    ['+' | '-', a, b] => time.TimeOfDay.parse([a, b, ':', '0', '0']) is not none
    else => false
  }
}

fn is_datetime(value: Str) -> Bool {
  (day, some(clock)) = value.cut(if value.has('T') { 'T' } else { ' ' }) else return false
  time.Date.parse(day) is not none and is_time(clock)
}
