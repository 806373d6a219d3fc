import ./source { Mistake }

test "contacts keep their order, and may overlap or share a station" {
  expect parse("# Monday\r\n300 400 TROLL 2\r\n\r\n0 300 TROLL 0x40 # fast\n7 7 Kiruna_2 1") == [
    Contact { first: 300, last: 400, station: "TROLL", rate: 2 },
    Contact { first: 0, last: 300, station: "TROLL", rate: 64 },
    Contact { first: 7, last: 7, station: "Kiruna_2", rate: 1 },
  ]

  expect parse("# none").is_empty()
}

test "a line needs two ticks, a station and a rate" {
  text = each("1 2 A", "1 2 A 3 4", "-1 2 A 3", "1 0x2 A 3", "1 9223372036854775808 A 3")
  expect parse("1 2 A 3\n\n{text}") fails Mistake {
    line: 3,
    message: "expected: FIRST_TICK LAST_TICK STATION BYTES_PER_TICK",
  }
}

fn mistake_in(text: Str) -> Text {
  _ = parse(text) catch Mistake { message, .. } { return message }
  "none"
}

test mistake_in {
  "2 1 A 3"            => "a contact's last tick can't be before its first"
  "1 2 A 0"            => "a rate can't be below 1 byte per tick"
  "1 2 A -3"           => "a rate can't be below 1 byte per tick"
  "1 2 A 1.5"          => "'1.5' isn't a number"
  "1 2 3A 3"           => "'3A' isn't a name: use a letter, then letters, digits or _"
  "1 2 A 3 #\r4 5 B 6" => "U+000D may look like the end of a line: use LF or CR LF"
}

// Says how 10 bytes are sent between two loads.
fn sending(text: Str, previous_end: Ticks?, next_start: Ticks) -> Text {
  chosen = choose(parse(text), Gap.between(previous_end, next_start), 10) else return "none"
  "{chosen.station} {chosen.from}..{chosen.to} +{chosen.backups}"
}

test "sending takes whole ticks in one contact" {
  expect sending("5 8 A 3", none, 99) == "A 5..8 +0"
  expect sending("5 7 A 3", none, 99) == "none"
  expect sending("5 5 A 10", none, 99) == "A 5..5 +0"
  expect sending("5 6 A 3\n7 8 A 3", none, 99) == "none"
  expect sending("", none, 99) == "none"
}

test "sending shares no tick with either load" {
  expect sending("0 99 A 3", 20, 25) == "A 21..24 +0"
  expect sending("0 99 A 3", 20, 24) == "none"
  expect sending("0 99 A 99", 20, 21) == "none"
  expect sending("0 99 A 99", none, 1) == "A 0..0 +0"
  expect sending("0 99 A 99", none, 0) == "none"
}

test "the contact that ends soonest is used, then the first listed, and others are backups" {
  expect sending("0 99 SLOW 1\n7 99 FAST 5\n0 8 SHORT 1", none, 99) == "FAST 7..8 +1"
  expect sending("8 99 FAST 5\n0 99 SLOW 1", none, 99) == "FAST 8..9 +1"
  expect sending("0 99 SLOW 1\n8 99 FAST 5\n8 99 FAST 5", none, 99) == "SLOW 0..9 +2"
}

test "the largest ticks and rates don't overflow" {
  top = Int.max_value()
  expect sending("0 {top} A {top}", none, top) == "A 0..0 +0"
  expect sending("{top - 10} {top} A 1", 0, top) == "A {top - 10}..{top - 1} +0"
  expect sending("{top - 1} {top} A 1", 0, top) == "none"
  expect sending("{top} {top} A {top}", none, 0) == "none"
}
