import ./samples

const start = """
  limit sequence_slots 1
  limit call_slots 2
  limit bytes 99
  state lamp on off safe=off
  command LAMP 7
    arg power off on
    arg level 1..9

  """

test "reads the example" {
  dictionary = parse(samples.dictionary_text)
  expect dictionary.limits == Room { sequence_slots: 2, call_slots: 6, bytes: 128 }
  expect dictionary.find_command("EXPOSE") == 5
  expose = dictionary.commands[5]
  expect expose.opcode == 0x23
  expect expose.arguments.map(each => each.allowed())
    == ["1..5000", "red or green or blue or infrared"]
  expect expose.needs == [Need { state: 0, value: 1 }, Need { state: 1, value: 1 }]
  expect dictionary.commands[0].sets.get(2) is some(:to(1))
}

test "choices are matched to a state's values by name, whatever their order" {
  dictionary = parse(start + "sets lamp=$power")
  expect dictionary.states[0].safe == 1
  expect dictionary.commands[0].sets.get(0) is some(:by_choice(0, [1, 0]))
}

test "a command keeps every one of its needs and effects, in whatever order they're listed" {
  var left: List<Text> = [
    "sets lamp=$power",
    "sets fan=on",
    "sets door=shut",
    "needs fan=off",
    "needs door=open",
  ]

  var text = "state fan off on safe=off\nstate door shut open safe=shut\n" + start
  while not left.is_empty() { text.add(left.remove(each(0..left.size)) + "\n") }
  command = parse(text).commands[0]
  expect command.sets.get(0) is some(:to(1))
  expect command.sets.get(1) is some(:to(0))
  expect command.sets.get(2) is some(:by_choice(0, [1, 0]))
  expect command.needs.sorted_by(need => need.state)
    == [Need { state: 0, value: 0 }, Need { state: 1, value: 1 }]
}

table Bad        | lines: Str                         | message: Str {
  keyword        | "comand X 1"                       | "expected limit, state, command, arg, needs or sets"
  limit_twice    | "limit bytes 5"                    | "limit bytes is given twice"
  limit_name     | "limit slots 5"                    | "the limits are sequence_slots, call_slots and bytes"
  no_limit       | "limit bytes"                      | "expected: limit NAME NUMBER"
  no_values      | "state fan safe=off"               | "expected: state NAME VALUE... safe=VALUE"
  no_safe        | "state fan on off"                 | "expected: state NAME VALUE... safe=VALUE"
  odd_safe       | "state fan on off safe=idle"       | "state fan has no value idle"
  state_twice    | "state lamp a b safe=a"            | "lamp is already a state"
  name_twice     | "command LAMP 8"                   | "LAMP is already a command"
  opcode_twice   | "command FAN 0x7"                  | "LAMP already has opcode 0x7"
  large_opcode   | "command FAN 65536"                | "an opcode is a number from 0 to 0xFFFF"
  no_opcode      | "command FAN"                      | "expected: command NAME OPCODE"
  odd_opcode     | "command FAN x"                    | "an opcode is a number from 0 to 0xFFFF"
  no_range       | "arg size"                         | "expected: arg NAME LOW..HIGH, or arg NAME CHOICE..."
  argument_twice | "arg level 1..2"                   | "level is already an argument of LAMP"
  empty_range    | "arg size 2..1"                    | "'2..1' isn't a range, low..high"
  two_needs      | "needs lamp=on lamp=off"           | "expected: needs STATE=VALUE"
  unknown_state  | "needs fan=on"                     | "no state fan is declared above"
  unknown_value  | "sets lamp=dim"                    | "state lamp has no value dim"
  by_number      | "sets lamp=$level"                 | "no argument level with choices is declared above"
  odd_choice     | "arg mode on dim\nsets lamp=$mode" | "state lamp has no value dim"
  sets_twice     | "sets lamp=on\nsets lamp=off"      | "LAMP already sets lamp"
  needs_twice    | "needs lamp=on\nneeds lamp=off"    | "LAMP already needs lamp"
}

test "a mistake is reported with its line" {
  bad = each(Bad.all)
  expect parse(start + bad.lines) fails Mistake { line, message }
    and line == 7 + bad.lines.lines().size
    and message == bad.message
}

test "every limit is required, and details follow a command" {
  expect parse("") fails Mistake { line: none, message: "limit sequence_slots is missing" }
  expect parse("limit bytes -1") fails Mistake { message: "a limit can't be negative", .. }
  expect parse("limit bytes 1k") fails Mistake { message: "'1k' isn't a number", .. }
  expect parse("arg x 1..2") fails Mistake { line: 1, message: "arg has to follow a command" }
}

test "whichever sets lines are lost, each state is still set, or the first that isn't is named" {
  var lines: List<Text> = samples.dictionary_text.lines().map(line => copy line)
  for edit line in lines {
    if line.starts_with("  sets ") and each(false, true) { line.clear() }
  }

  text = lines.join("\n")
  names = ["camera", "shutter", "pointing", "radio", "heater"]  // on lines 7 to 11
  if names.find_where(name => not text.contains("sets {name}=")) is some(at) {
    expect parse(text) fails Mistake { line, message }
      and line == 7 + at
      and message == "no command sets {names[at]}"
  } else {
    expect parse(text) succeeds
  }
}

test "a missing limit is reported before a state that nothing sets" {
  expect parse(start) fails Mistake { line: 4, message: "no command sets lamp" }
  expect parse(start.replace("limit bytes 99", "")) fails Mistake {
    line: none,
    message: "limit bytes is missing",
  }
}
