// Reusable sequences: commands at times that count from a call.
import ./arguments { Argument }
import ./dictionary { Dictionary }
import ./source { Line }

pub type Ticks = Int where it >= 0

pub type Operand = constant(Int) | parameter(Size)
pub data Step { offset: Ticks, command: Size, operands: List<Operand> }

// The parameters are in order of their first use.
pub type Sequence {
  pub readonly name: Text,
  pub readonly parameters: List<Argument>,
  pub readonly steps: List<Step>,
} where steps.size > 0
  claim in_offset_order(@steps)

pub spec fn in_offset_order(steps: [Step]) -> Bool { steps.sorted((a, b) => a.offset < b.offset) }

pub fn Sequence.new(
  name: Str,
  take parameters: List<Argument>,
  take steps: List<Step>,
) -> Sequence {
  proved require steps.size > 0, in_offset_order(steps)

  Sequence { name, parameters, steps }
}

pub fn Sequence.duration(self) -> Ticks {
  claim every step in @steps { step.offset <= result }

  @steps[@steps.size - 1].offset
}

// Whatever a call gives for the parameters, within their ranges, `argument` allows this operand.
pub spec fn Operand.suits(self, argument: Argument, parameters: [Argument]) -> Bool {
  match self {
    :constant(value) => argument.allows(value)
    :parameter(position) => position < parameters.size and parameters[position].is_within(argument)
  }
}

pub spec fn Step.is_in_range(self, dictionary: Dictionary, parameters: [Argument]) -> Bool {
  dictionary.commands.get(@command) is some(command)
    and @operands.size == command.arguments.size
    and every i in 0..@operands.size { @operands[i].suits(command.arguments[i], parameters) }
}

pub spec fn Sequence.is_in_range(self, dictionary: Dictionary) -> Bool {
  every step in @steps { step.is_in_range(dictionary, @parameters) }
}

// Each earlier parameter keeps its position, and allows nothing new.
pub spec fn only_narrows(parameters: [Argument], earlier: [Argument]) -> Bool {
  earlier.size <= parameters.size
    and every i in 0..earlier.size { parameters[i].is_within(earlier[i]) }
}

// Records that the named parameter fills `argument`, and returns the parameter's position. A
// parameter allows only the values that suit all of its uses, so this is none if no value would.
pub fn use_parameter(edit parameters: List<Argument>, name: Str, argument: Argument) -> Size? {
  claim if result is some(at) {
    at < parameters.size and parameters[at].name == name and parameters[at].is_within(argument)
  }

  claim only_narrows(parameters, old parameters)

  position = parameters.find_where(parameter => parameter.name == name) else {
    parameters.push(Argument { ..argument, name })
    return parameters.size - 1
  }

  edit parameter = parameters[position]
  if parameter.choices != argument.choices { return none }
  parameter.bounds = try parameter.bounds.overlap(argument.bounds)
  position
}

// The operand is the constant or the $parameter that the word names.
spec fn Operand.is_written(self, word: Str, argument: Argument, parameters: [Argument]) -> Bool {
  match self {
    :constant(value) => argument.value_of(word) == value
    :parameter(at) => at < parameters.size and word.strip_prefix("$") == parameters[at].name
  }
}

// The step has the time, the command and the operands that are written on the line.
spec fn Step.is_written(self, line: Line, dictionary: Dictionary, parameters: [Argument]) -> Bool {
  line.first.strip_prefix("+") is some(digits)
    and digits.parse_digits(10) == @offset
    and dictionary.commands.get(@command) is some(command)
    and line.rest.first() == command.name
    and @operands.size == command.arguments.size
    and every i, argument in command.arguments {
      any word in line.rest[1..] {
        word.cut('=') is (name, some(value))
          and name == argument.name
          and @operands[i].is_written(value, argument, parameters)
      }
    }
}

pub fn parse(text: Str, dictionary: Dictionary) -> List<Sequence> {
  claim if succeeds {
    every sequence in result { sequence.is_in_range(dictionary) }
  }

  lines = source.lines(text)
  var sequences = List<Sequence>(), rest = lines[..]
  while rest.first() is some(heading) {
    step_count = rest[1..].find_where(line => line.first == "sequence") else (rest.size - 1)
    sequence = parse_sequence(heading, rest[1..1 + step_count], dictionary)
    if sequences.any(other => other.name == sequence.name) {
      fail heading.mistake("{sequence.name} is already a sequence")
    }

    sequences.push(sequence)
    rest = rest[1 + step_count..]
  }

  sequences
}

fn parse_sequence(heading: Line, lines: [Line], dictionary: Dictionary) -> Sequence {
  claim if succeeds { result.is_in_range(dictionary) }

  // Each line becomes one step, as it's written, and there are no others.
  claim if succeeds {
    heading.rest.first() == result.name
      and result.steps.size == lines.size
      and every i, step in result.steps { step.is_written(lines[i], dictionary, result.parameters) }
  }

  if heading.first != "sequence" or heading.rest.is_empty() {
    fail heading.mistake("expected: sequence NAME PARAMETER...")
  }

  name = heading.name(heading.rest[0])
  if dictionary.find_command(name) is not none {
    fail heading.mistake("{name} is already a command")
  }

  if lines.is_empty() { fail heading.mistake("{name} has no steps") }
  declared = heading.distinct_names(heading.rest[1..])

  var parameters = List<Argument>(), steps = List<Step>()
  for line in lines {
    // A later step can only narrow a parameter, so the earlier steps stay in range.
    invariant every earlier in steps { earlier.is_in_range(dictionary, parameters) }

    step = parse_step(line, dictionary, declared, edit parameters)
    if steps.last() is some(previous) and step.offset < previous.offset {
      fail line.mistake("this step is earlier than the one above: times count from the start")
    }

    steps.push(step)
  }

  for parameter in declared {
    if not parameters.any(used => used.name == parameter) {
      fail heading.mistake("parameter {parameter} is never used")
    }
  }

  Sequence(name, parameters, steps)
}

pub fn parse_ticks(word: Str) -> Ticks? { Ticks.of(try word.parse_digits(10)) }

fn parse_step(
  line: Line,
  dictionary: Dictionary,
  declared: [Text],
  edit parameters: List<Argument>,
) -> Step {
  claim if succeeds {
    result.is_in_range(dictionary, parameters) and only_narrows(parameters, old parameters)
  }

  claim if succeeds { result.is_written(line, dictionary, parameters) }

  usage = line.mistake("expected: +TICKS COMMAND NAME=VALUE...")
  offset = parse_ticks(line.first.strip_prefix("+") else fail usage) else fail usage
  name = line.rest.first() else fail usage
  command = dictionary.find_command(name) else fail line.mistake("{name} isn't a command")

  expected = dictionary.commands[command].arguments
  var operands = List<Operand>()
  for index, word in arguments.in_order(line, expected, line.rest[1..]) {
    invariant only_narrows(parameters, old parameters)
    invariant operands.size == index
      and every i in 0..index { operands[i].suits(expected[i], parameters) }

    if word.strip_prefix("$") is some(parameter) {
      if not declared.any(each => each == parameter) {
        fail line.mistake("{word} isn't a parameter")
      }

      position = use_parameter(edit parameters, parameter, expected[index])
        else fail line.mistake("the uses of {word} need the same choices, or ranges that overlap")
      operands.push(:parameter(position))
    } else {
      operands.push(:constant(expected[index].parse(line, word)))
    }
  }

  Step { offset, command, operands }
}
