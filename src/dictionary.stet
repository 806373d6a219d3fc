// The command dictionary: what the satellite can do, what it has room for, and what's safe.
import ./arguments { Argument, Bounds }
import ./source { Line, Mistake }

// Commands, states and a state's values are referred to by their positions.
pub data Dictionary { limits: Room, states: List<State>, commands: List<Command> }

// The room that the satellite has for one load, or the room that a load takes.
pub data Room { sequence_slots: Int, call_slots: Int, bytes: Int }

pub data State { name: Text, values: List<Text>, safe: Size }

pub data Command {
  name: Text,
  opcode: u16,
  arguments: List<Argument> = [],
  needs: List<Need> = [],
  sets: Map<Size, Effect> = Map(),  // by state
}

pub data Need { state: Size, value: Size }

// A command sets a state to one value, or to the value that goes with an argument's choice.
pub type Effect = to(Size) | by_choice(argument: Size, values: List<Size>)

pub fn Room.fits(self, limits: Room) -> Bool {
  @sequence_slots <= limits.sequence_slots
    and @call_slots <= limits.call_slots
    and @bytes <= limits.bytes
}

// Describes what doesn't fit.
pub fn Room.excess(self, limits: Room) -> Text {
  amounts = [
    (@sequence_slots, limits.sequence_slots, "sequence slot"),
    (@call_slots, limits.call_slots, "call slot"),
    (@bytes, limits.bytes, "byte"),
  ]

  amounts
    .filter(((used, limit, _)) => used > limit)
    .map(((used, limit, noun)) => "{used.with_noun(noun, "{noun}s")} (the limit is {limit})")
    .join(" and ")
}

pub fn State.show(self, value: Size) -> Text { "{@name}={@values[value]}" }

pub fn Dictionary.find_command(self, name: Str) -> Size? {
  @commands.find_where(command => command.name == name)
}

type Limit = sequence_slots | call_slots | bytes

pub fn parse(text: Str) -> Dictionary {
  // A state that nothing sets would always be reported as safe, whatever the equipment does.
  claim if succeeds {
    every state in 0..result.states.size {
      any command in result.commands { command.sets.has(state) }
    }
  }

  var limits = Map<Limit, Int>(), states = List<State>(), commands = List<Command>()
  var state_lines = List<Int>()
  for line in source.lines(text) {
    match line.first {
      "limit" => add_limit(edit limits, line)
      "state" => {
        states.push(parse_state(line, states))
        state_lines.push(line.number)
      }
      "command" => commands.push(parse_command(line, commands))
      "arg" => commands[latest(commands, line)].add_argument(line)
      "needs" => commands[latest(commands, line)].add_need(line, states)
      "sets" => commands[latest(commands, line)].add_effect(line, states)
      else => fail line.mistake("expected limit, state, command, arg, needs or sets")
    }
  }

  room = Room {
    sequence_slots: required(limits, :sequence_slots),
    call_slots: required(limits, :call_slots),
    bytes: required(limits, :bytes),
  }

  for at, state in states {
    if not commands.any(command => command.sets.has(at)) {
      fail Mistake { line: state_lines[at], message: "no command sets {state.name}" }
    }
  }

  Dictionary { limits: room, states, commands }
}

fn add_limit(edit limits: Map<Limit, Int>, line: Line) {
  [name, word] = line.rest else fail line.mistake("expected: limit NAME NUMBER")
  limit = Limit.from_name(name)
    else fail line.mistake("the limits are sequence_slots, call_slots and bytes")
  if limits.has(limit) { fail line.mistake("limit {name} is given twice") }
  number = source.parse_number(word) else fail line.mistake("'{word}' isn't a number")
  if number < 0 { fail line.mistake("a limit can't be negative") }
  limits[limit] = number
}

fn required(limits: Map<Limit, Int>, limit: Limit) -> Int {
  limits.get(limit) else fail Mistake { line: none, message: "limit {limit.name} is missing" }
}

fn parse_state(line: Line, earlier: [State]) -> State {
  usage = line.mistake("expected: state NAME VALUE... safe=VALUE")
  if line.rest.size < 3 { fail usage }
  last = line.rest.size - 1
  safe_name = line.rest[last].strip_prefix("safe=") else fail usage

  name = line.name(line.rest[0])
  if earlier.any(state => state.name == name) { fail line.mistake("{name} is already a state") }
  values = line.distinct_names(line.rest[1..last])
  State { name, safe: find_value(line, name, values, safe_name), values }
}

fn find_value(line: Line, state_name: Str, values: [Text], name: Str) -> Size {
  values.find_where(value => value == name)
    else fail line.mistake("state {state_name} has no value {name}")
}

fn parse_command(line: Line, earlier: [Command]) -> Command {
  [name, word] = line.rest else fail line.mistake("expected: command NAME OPCODE")
  bad_opcode = line.mistake("an opcode is a number from 0 to 0xFFFF")
  opcode = u16.of(source.parse_number(word) else fail bad_opcode) else fail bad_opcode
  for other in earlier {
    if other.name == name { fail line.mistake("{name} is already a command") }
    if other.opcode == opcode { fail line.mistake("{other.name} already has opcode {word}") }
  }

  Command { name: line.name(name), opcode }
}

// Returns the position of the command that an arg, needs or sets line belongs to.
fn latest(commands: [Command], line: Line) -> Size {
  Size.of(commands.size - 1) else fail line.mistake("{line.first} has to follow a command")
}

fn Command.add_argument(edit self, line: Line) {
  [name, first, ..] =
    line.rest else fail line.mistake("expected: arg NAME LOW..HIGH, or arg NAME CHOICE...")
  if @arguments.any(other => other.name == name) {
    fail line.mistake("{name} is already an argument of {@name}")
  }

  if line.rest.size == 2 and first.cut_text("..") is (low, some(high)) {
    bounds = parse_bounds(low, high) else fail line.mistake("'{first}' isn't a range, low..high")
    @arguments.push(Argument { name: line.name(name), bounds })
  } else {
    choices = line.distinct_names(line.rest[1..])
    bounds = Bounds { low: 0, high: choices.size - 1 }
    @arguments.push(Argument { name: line.name(name), bounds, choices })
  }
}

fn parse_bounds(low_word: Str, high_word: Str) -> Bounds? {
  low = try source.parse_number(low_word)
  high = try source.parse_number(high_word)
  if low <= high { Bounds { low, high } } else { none }
}

// Reads the STATE=VALUE of a needs or sets line.
fn parse_setting(line: Line, states: [State]) -> (Size, Text) {
  [word] = line.rest else fail line.mistake("expected: {line.first} STATE=VALUE")
  (name, value) = line.assignment(word)
  state = states.find_where(state => state.name == name)
    else fail line.mistake("no state {name} is declared above")
  (state, value)
}

fn Command.add_need(edit self, line: Line, states: [State]) {
  (state, word) = parse_setting(line, states)
  State { name, values, .. } = states[state]
  if @needs.any(need => need.state == state) { fail line.mistake("{@name} already needs {name}") }
  @needs.push(Need { state, value: find_value(line, name, values, word) })
}

fn Command.add_effect(edit self, line: Line, states: [State]) {
  (state, word) = parse_setting(line, states)
  State { name, values, .. } = states[state]
  if @sets.has(state) { fail line.mistake("{@name} already sets {name}") }
  argument_name = word.strip_prefix("$") else {
    @sets[state] = :to(find_value(line, name, values, word))
    return
  }

  argument = @arguments.find_where(each => each.name == argument_name and each.choices.size > 0)
    else fail line.mistake("no argument {argument_name} with choices is declared above")
  var chosen = List<Size>()
  for choice in @arguments[argument].choices { chosen.push(find_value(line, name, values, choice)) }
  @sets[state] = :by_choice(argument, chosen)
}
