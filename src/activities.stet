// Reads the week's activities.
import ./arguments
import ./dictionary { Dictionary }
import ./schedule { Call, Schedule, Target, commands_stay_in_range }
import ./sequences { Sequence, parse_ticks }
import ./source { Line, Mistake }

// What the operators asked for. `lines` has the line in their file for each call.
pub data Week { schedule: Schedule, lines: List<Int> }

pub fn parse(text: Str, dictionary: Dictionary, take library: List<Sequence>) -> Week {
  proved require every sequence in library { sequence.is_in_range(dictionary) }
  claim if succeeds { result.schedule.is_in_range(dictionary) }
  claim if succeeds {
    every event in result.schedule.timeline() { event.is_in_range(dictionary) }
  }

  var listed = List<(Call, Int)>()
  for line in source.lines(text) {
    listed.push((parse_call(line, dictionary, library), line.number))
  }

  if listed.is_empty() {
    fail Mistake { line: none, message: "there are no activities" }
  }

  listed.sort_by_int(((call, _)) => call.tick)
  schedule = Schedule(library, listed.map(((call, _)) => call))
  proof commands_stay_in_range(dictionary, schedule)
  Week { schedule, lines: listed.map(((_, line)) => line) }
}

fn parse_call(line: Line, dictionary: Dictionary, library: [Sequence]) -> Call {
  claim if succeeds { result.is_in_range(dictionary, library) }

  usage = "expected: TICK NAME ARGUMENT=VALUE..."
  tick = parse_ticks(line.first) else fail line.mistake(usage)
  name = line.rest.first() else fail line.mistake(usage)
  target = find_target(name, dictionary, library)
    else fail line.mistake("{name} isn't a sequence or a command")
  if tick.checked_add(target.duration(library)) is none {
    fail line.mistake("{name} would end after the last possible tick")
  }

  parameters = target.parameters(dictionary, library)
  var values = List<Int>()
  for index, word in arguments.in_order(line, parameters, line.rest[1..]) {
    values.push(parameters[index].parse(line, word))
  }

  Call { tick, target, values }
}

fn find_target(name: Str, dictionary: Dictionary, library: [Sequence]) -> Target? {
  if library.find_where(each => each.name == name) is some(sequence) { return :sequence(sequence) }
  :command(try dictionary.find_command(name))
}
