// The values that an argument allows, how operators write them, and how they're packed.
import ./source { Line }

// Both ends are included.
pub data Bounds { low: Int, high: Int } where low <= high

// An argument of a command, or a parameter of a sequence. If it has choices, its value is the
// position of one of them.
pub data Argument { name: Text, bounds: Bounds, choices: List<Text> = [] }

pub fn Bounds.has(self, value: Int) -> Bool { @low <= value <= @high }

pub fn Bounds.overlap(self, other: Bounds) -> Bounds? {
  claim every value: Int {
    (result is some(both) and both.has(value)) == (@has(value) and other.has(value))
  }

  low = max(@low, other.low)
  high = min(@high, other.high)
  if low <= high { Bounds { low, high } } else { none }
}

// A value is packed as its distance from the lowest one.
pub fn Bounds.pack(self, value: Int) -> u64 {
  require @has(value)

  u64(i128(value) - @low)
}

pub fn Bounds.unpack(self, packed: u64) -> Int? {
  claim if result is some(value) { @low <= value <= @high }

  value = i128(packed) + @low
  if value <= @high { Int(value) } else { none }
}

// How many bits a packed value takes.
pub fn Bounds.width(self) -> Int { @pack(@high).bit_width() }

pub proof fn packing_loses_nothing(bounds: Bounds, value: Int) {
  require bounds.low <= value <= bounds.high
  claim bounds.unpack(bounds.pack(value)) == value
  claim bounds.pack(value).bit_width() <= bounds.width()
}

pub spec fn Argument.allows(self, value: Int) -> Bool { @bounds.low <= value <= @bounds.high }

pub spec fn allow_all(arguments: [Argument], values: [Int]) -> Bool {
  values.size == arguments.size and every i in 0..values.size { arguments[i].allows(values[i]) }
}

// `other` allows every value that this does, and gives it the same meaning.
pub spec fn Argument.is_within(self, other: Argument) -> Bool {
  other.bounds.low <= @bounds.low
    and @bounds.high <= other.bounds.high
    and @choices == other.choices
}

// Returns none unless the word is a value that this argument allows.
pub fn Argument.value_of(self, word: Str) -> Int? {
  claim if result is some(value) { @allows(value) }

  // A number is taken as it's written or refused, and only refused if it's out of range.
  claim if @choices.is_empty() and source.parse_number(word) is some(number) {
    if @allows(number) { result == number } else { result is none }
  }

  claim if not @choices.is_empty() and result is some(value) { @choices.get(value) == word }

  value = if @choices.is_empty() {
    try source.parse_number(word)
  } else {
    try @choices.find_where(choice => choice == word)
  }

  if @bounds.has(value) { value } else { none }
}

pub fn Argument.parse(self, line: Line, word: Str) -> Int {
  claim fails == (@value_of(word) is none)
  claim if succeeds { @value_of(word) == result }

  @value_of(word) else fail line.mistake("{@name}={word} isn't allowed: expected {@allowed()}")
}

pub fn Argument.allowed(self) -> Text {
  if @choices.is_empty() { "{@bounds.low}..{@bounds.high}" } else { @choices.join(" or ") }
}

pub fn Argument.show(self, value: Int) -> Text {
  if @choices.is_empty() { "{@name}={value}" } else { "{@name}={@choices[value]}" }
}

// The word is NAME=VALUE for this argument, and `value` is what that stands for.
pub spec fn Argument.is_written(self, word: Str, value: Int) -> Bool {
  word.cut('=') is (name, some(text)) and name == @name and @value_of(text) == value
}

pub spec fn assigns(words: [Text], name: Str, value: Str) -> Bool {
  any word in words {
    word.cut('=') is (left, some(right)) and left == name and right == value
  }
}

// Reads NAME=VALUE words, and returns the values in the order of `arguments`. Each has to be given
// exactly once.
pub fn in_order(line: Line, arguments: [Argument], words: [Text]) -> List<Text> {
  claim if succeeds { result.size == arguments.size }
  claim if succeeds {
    every i, value in result { assigns(words, arguments[i].name, value) }
  }

  var given = Map<Text, Text>()
  for word in words {
    invariant every key, text in given { assigns(words, key, text) }

    (name, value) = line.assignment(word)
    if not arguments.any(argument => argument.name == name) {
      fail line.mistake("unknown argument {name}")
    }

    if given.has(name) { fail line.mistake("{name} is given twice") }
    given[name] = value
  }

  var values = List<Text>()
  for argument in arguments {
    values.push(given.get(argument.name) else fail line.mistake("{argument.name} is missing"))
  }

  values
}
