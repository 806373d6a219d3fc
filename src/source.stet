// What the operators' text files share: lines of words, comments, names and numbers.
import unicode

// Why an input is refused. A mistake with no line is about the whole file.
pub data Mistake { line: Int?, message: Text }

// A line that isn't blank, split into its first word and the rest.
pub data Line { number: Int, first: Text, rest: List<Text> }

pub fn lines(text: Str) -> List<Line> {
  claim if succeeds { result.strictly_sorted((a, b) => a.number < b.number) }

  var found = List<Line>()
  for index, line in text.trim_prefix("\u{feff}").lines() {
    invariant every earlier in found { earlier.number <= index }

    check_is_one_line(line, index + 1)
    (content, _) = line.cut('#')
    words: List<Text> = content.words().map(word => copy word)
    first = words.first() else continue
    found.push(Line { number: index + 1, first, rest: copy words[1..] })
  }

  found
}

// Only some editors start a new line at these characters. After a #, guessing one way could lose a
// command, and guessing the other could run one that's commented out.
fn check_is_one_line(line: Str, number: Int) {
  for char in unicode.trim(line).chars {
    if char is '\r' | '\u{b}' | '\u{c}' | '\u{85}' | '\u{2028}' | '\u{2029}' {
      code = Int(char).hex(4).upper_ascii()
      message = "U+{code} may look like the end of a line: use LF or CR LF"
      fail Mistake { line: number, message }
    }
  }
}

pub fn Line.mistake(self, message: Str) -> Mistake { Mistake { line: @number, message } }

pub fn Line.name(self, word: Str) -> Text {
  is_name = word.get(0) is some(initial)
    and initial.is_letter()
    and word.bytes.all(byte => byte.is_letter() or byte.is_digit() or byte == '_')
  if not is_name {
    fail @mistake("'{word}' isn't a name: use a letter, then letters, digits or _")
  }

  word
}

pub fn Line.distinct_names(self, words: [Text]) -> List<Text> {
  var names = Set<Text>()
  for word in words {
    if names.has(word) { fail @mistake("{word} is listed twice") }
    names.add(@name(word))
  }

  names.keys()
}

// Splits a word such as "filter=red".
pub fn Line.assignment(self, word: Str) -> (Text, Text) {
  (name, some(value)) = word.cut('=') else fail @mistake("expected NAME=VALUE, but found '{word}'")
  (@name(name), value)
}

// Reads a decimal number, or a hexadecimal one such as 0x1F.
pub fn parse_number(word: Str) -> Int? {
  digits = word.strip_prefix("0x") else return word.to_int()
  Int.of(try digits.parse_digits(16))
}
