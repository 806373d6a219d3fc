import ./source { Mistake }

test "contacts keep their order, and may overlap or share a station" {
  expect parse("# Monday\r\n300 400 TROLL 2\r\n\r\n0 300 TROLL 0x40 # fast\n7 7 Kiruna_2 1") == [
    Contact { first: 300, last: 400, station: "TROLL", rate: 2 },
    Contact { first: 0, last: 300, station: "TROLL", rate: 64 },
    Contact { first: 7, last: 7, station: "Kiruna_2", rate: 1 },
  ]

  expect parse("# none").is_empty()
}

test "a line needs two ticks, a station and a rate" {
  text = each("1 2 A", "1 2 A 3 4", "-1 2 A 3", "1 0x2 A 3", "1 9223372036854775808 A 3")
  expect parse("1 2 A 3\n\n{text}") fails Mistake {
    line: 3,
    message: "expected: FIRST_TICK LAST_TICK STATION BYTES_PER_TICK",
  }
}

fn mistake_in(text: Str) -> Text {
  _ = parse(text) catch Mistake { message, .. } { return message }
  "none"
}

test mistake_in {
  "2 1 A 3"            => "a contact's last tick can't be before its first"
  "1 2 A 0"            => "a rate can't be below 1 byte per tick"
  "1 2 A -3"           => "a rate can't be below 1 byte per tick"
  "1 2 A 1.5"          => "'1.5' isn't a number"
  "1 2 3A 3"           => "'3A' isn't a name: use a letter, then letters, digits or _"
  "1 2 A 3 #\r4 5 B 6" => "U+000D may look like the end of a line: use LF or CR LF"
}
