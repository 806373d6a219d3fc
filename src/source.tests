test "comments, blank lines, CR LF and a byte-order mark are skipped" {
  expect lines("\u{feff}a  b\tc # d\r\n\r\n# e\n  f")
    == [Line { number: 1, first: "a", rest: ["b", "c"] }, Line { number: 4, first: "f", rest: [] }]
}

test "a page break or a stray CR is skipped where it can't hide anything" {
  expect lines("a # b\r\r\n\u{c}\n\u{c}c\r").map(line => line.first) == ["a", "c"]
}

test "numbers are decimal or hexadecimal, and never wrap" {
  expect parse_number("-12") == -12
  expect parse_number("0x1F") == 31
  expect parse_number(each("", "0x", "1.5", "0x-1", "9223372036854775808", "0x8000000000000000"))
    is none
}

test "a name starts with a letter, and is listed once" {
  line = Line { number: 3, first: "state", rest: [] }
  expect line.distinct_names(["on", "Mode_2"]) == ["on", "Mode_2"]
  expect line.name(each("", "2a", "$a", "a=b", "é")) fails Mistake { line: 3, .. }
  expect line.distinct_names(["on", "on"]) fails Mistake { message: "on is listed twice", .. }
}
