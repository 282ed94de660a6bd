// The kinds of value that an attribute or an element's text can hold.
import time

pub type Kind = empty | boolean | integer | decimal | date | time | datetime | text

// Whether a value of the kind `found` passes where a schema lists the kind `listed`.
pub table accepts(listed: Kind, found: Kind) -> Bool {
  :text    | :empty   => false
  :text    | _        => true
  :decimal | :integer => true
  _        | _        => listed == found
}

claim every kind: Kind { accepts(kind, kind) }

// A value that has gone missing only passes where the schema says that it may.
claim every kind: Kind { accepts(kind, :empty) == (kind == :empty) }

// Only two kinds take in others, and nothing else passes as a kind that it isn't.
claim every listed: Kind, found: Kind {
  if listed != found {
    accepts(listed, found)
      == ((listed == :decimal and found == :integer) or (listed == :text and found != :empty))
  }
}

// Returns the narrowest kind of a value that has no whitespace around it.
pub fn kind_of(value: Str) -> Kind {
  claim (result == :empty) == value.is_empty()
  claim (result == :boolean) == (value == "true" or value == "false")
  claim (result == :integer) == spells_integer(value.bytes)

  if value.is_empty() { return :empty }
  if value == "true" or value == "false" { return :boolean }
  if is_integer(value) { return :integer }
  if is_decimal(value) { return :decimal }
  if is_date(value) { return :date }
  if is_time(value) { return :time }
  if is_datetime(value) { return :datetime }
  :text
}

spec fn spells_integer(bytes: [u8]) -> Bool {
  bytes.last() is some('0'..='9')
    and every at, byte in bytes { byte is '0'..='9' or (at == 0 and byte is '+' | '-') }
}

fn is_digits(text: Str) -> Bool {
  not text.is_empty() and text.bytes.all(byte => byte.is_digit())
}

fn without_sign(text: Str) -> Str { text.strip_prefix("-") else text.trim_prefix("+") }

fn is_integer(value: Str) -> Bool { is_digits(without_sign(value)) }

fn is_decimal(value: Str) -> Bool {
  (number, exponent) = if value.has('E') { value.cut('E') } else { value.cut('e') }
  if exponent is some(power) and not is_integer(power) { return false }
  (whole, fraction) = without_sign(number).cut('.')
  is_digits(whole + (fraction else ""))
}

// Removes a time zone from the end, which is Z or an offset such as +01:00.
fn without_zone(value: Str) -> Str {
  offset = value.last_bytes(6)
  is_offset =
    offset.size == 6 and offset[0] is '+' | '-' and time.TimeOfDay.parse(offset[1..]) is not none
  value.trim_suffix(if is_offset { offset } else { "Z" })
}

fn is_date(value: Str) -> Bool { time.Date.parse(without_zone(value)) is not none }

fn is_time(value: Str) -> Bool { time.TimeOfDay.parse(without_zone(value)) is not none }

fn is_datetime(value: Str) -> Bool {
  (day, some(clock)) = value.cut(if value.has('T') { 'T' } else { ' ' }) else return false
  time.Date.parse(day) is not none and is_time(clock)
}
