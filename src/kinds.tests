test kind_of {
  ""                                => :empty
  "true"                            => :boolean
  "false"                           => :boolean
  "True"                            => :text
  "0"                               => :integer
  "-007"                            => :integer
  "+123456789012345678901234567890" => :integer
  "-+1"                             => :text
  "-"                               => :text
  "9.50"                            => :decimal
  "-.5"                             => :decimal
  "1.5E-3"                          => :decimal
  "2e6"                             => :decimal
  "."                               => :text
  "1e"                              => :text
  "9,50"                            => :text
  "1.2.3"                           => :text
  "2024-02-29"                      => :date
  "2024-02-29-05:00"                => :date
  "2023-02-29"                      => :text
  "09:30"                           => :time
  "09:30:15.250Z"                   => :time
  "25:00"                           => :text
  "2024-02-29T09:30:00+01:00"       => :datetime
  "2024-02-29 09:30:00"             => :datetime
  "2024-02-29T"                     => :text
  "1e+3"                            => :decimal
  "1e2.5"                           => :text
  "e5"                              => :text
  "1 000"                           => :text
  "2024-02-29Z"                     => :date
  "2024-13-01"                      => :text
  "2024-2-9"                        => :text
  "2024-02-29+25:00"                => :text
  "31/12/2026"                      => :text
  "09:30-05:00"                     => :time
  "09:60"                           => :text
  "09:30ZZ"                         => :text
  "09:30Z+01:00"                    => :text
  "2023-02-29T09:30"                => :text
  "2024-02-29T25:00"                => :text
  "2024-02-29ZT09:30"               => :text
  "日本語"                          => :text
}

test "any text has a kind, and only no text is empty" (value: Text) {
  expect (kind_of(value) == :empty) == value.is_empty()
}

test "an integer passes as a decimal, but not the other way round" {
  expect accepts(:decimal, :integer) and not accepts(:integer, :decimal)
  expect accepts(:text, :date) and not accepts(:date, :text)
}

const clocks = ["00:00", "09:30:15", "23:59:59.999999", "09:30:15,5", "23:59:60", "24:00:00"]
const bad_clocks = ["", "9:30", "24:00:01", "09:60", "09:30:61", "09:30:15,", "09,30"]
const zones = ["", "Z", "+01:00", "-23:59", "+0100", "-0530", "+00", "-08"]
const bad_zones = ["+", "+1", "+010", "+24", "-0160", "+01:0", "+01:00:00", "Z+01", "+01Z", "+é1"]

test "a time is any clock with any zone, alone or after a date" {
  (day, kind) =
    each(("", Kind.time), ("2024-02-29T", Kind.datetime), ("2024-02-29 ", Kind.datetime))
  for clock in clocks {
    for zone in zones { expect kind_of("{day}{clock}{zone}") == kind }
    for zone in bad_zones { expect kind_of("{day}{clock}{zone}") == :text }
  }
}

test "a zone doesn't make a time of a bad clock" {
  for clock in bad_clocks {
    for zone in zones { expect kind_of("2024-02-29T{clock}{zone}") == :text }
  }
}

test "a date with a serial number after it isn't a date" {
  expect kind_of(each("2024-02-29-0001", "2024-02-29-01")) == :text
}
