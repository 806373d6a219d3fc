// Reads the week's activities.
import ./arguments
import ./dictionary { Dictionary }
import ./schedule { Call, Schedule, Target, commands_stay_in_range }
import ./sequences { Sequence, parse_ticks }
import ./source { Line, Mistake }

// What the operators asked for.
pub data Week {
  schedule: Schedule,
  lines: List<Int>,  // the line in their file for each call
}

// The call has the tick, the name and the values that are written on the line.
spec fn is_written(call: Call, line: Line, dictionary: Dictionary, library: [Sequence]) -> Bool {
  if not call.is_in_range(dictionary, library) { return false }
  (name, parameters) = match call.target {
    :command(at) => (dictionary.commands[at].name, dictionary.commands[at].arguments)
    :sequence(at) => (library[at].name, library[at].parameters)
  }

  line.first.parse_digits(10) is some(tick)
    and tick == call.tick
    and line.rest.first() == name
    and every i, value in call.values {
      any word in line.rest[1..] { parameters[i].is_written(word, value) }
    }
}

pub fn parse(text: Str, dictionary: Dictionary, take library: List<Sequence>) -> Week {
  proved require every sequence in library { sequence.is_in_range(dictionary) }
  claim if succeeds { result.schedule.sequences == old library }
  claim if succeeds { result.schedule.is_in_range(dictionary) }
  claim if succeeds {
    every event in result.schedule.timeline() { event.is_in_range(dictionary) }
  }

  // Each line becomes one call, as it's written, and there are no others.
  claim if succeeds {
    result.schedule.calls.size == source.lines(text).size
      and result.lines.size == source.lines(text).size
  }

  claim if succeeds {
    every line in source.lines(text) {
      any at, call in result.schedule.calls {
        result.lines.get(at) == line.number
          and is_written(call, line, dictionary, result.schedule.sequences)
      }
    }
  }

  // Activities that start at one tick keep the order of their lines.
  claim if succeeds {
    every i in 0..result.lines.size {
      every j in 0..i {
        result.schedule.calls[j].tick < result.schedule.calls[i].tick
          or result.lines[j] < result.lines[i]
      }
    }
  }

  var listed = List<(Call, Int)>()
  for line in source.lines(text) {
    listed.push((parse_call(line, dictionary, library), line.number))
  }

  if listed.is_empty() {
    fail Mistake { line: none, message: "there are no activities" }
  }

  listed.sort_by_int(((call, _)) => call.tick)
  schedule = Schedule(library, listed.map(((call, _)) => call))
  proof commands_stay_in_range(dictionary, schedule)
  Week { schedule, lines: listed.map(((_, line)) => line) }
}

fn parse_call(line: Line, dictionary: Dictionary, library: [Sequence]) -> Call {
  claim if succeeds { is_written(result, line, dictionary, library) }

  usage = "expected: TICK NAME ARGUMENT=VALUE..."
  tick = parse_ticks(line.first) else fail line.mistake(usage)
  name = line.rest.first() else fail line.mistake(usage)
  target = find_target(name, dictionary, library)
    else fail line.mistake("{name} isn't a sequence or a command")
  if tick.checked_add(target.duration(library)) is none {
    fail line.mistake("{name} would end after the last possible tick")
  }

  parameters = target.parameters(dictionary, library)
  var values = List<Int>()
  for index, word in arguments.in_order(line, parameters, line.rest[1..]) {
    values.push(parameters[index].parse(line, word))
  }

  Call { tick, target, values }
}

fn find_target(name: Str, dictionary: Dictionary, library: [Sequence]) -> Target? {
  if library.find_where(each => each.name == name) is some(sequence) { return :sequence(sequence) }
  :command(try dictionary.find_command(name))
}
