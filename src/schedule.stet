// Timed calls, and the commands that they expand to. The whole week is a schedule, and so is the
// part of it in one load.
import ./arguments { Argument }
import ./dictionary { Dictionary, Room }
import ./sequences { Sequence, Step, Ticks }

pub type Target = command(Size) | sequence(Size)
pub data Call { tick: Ticks, target: Target, values: List<Int> }

// The calls are in order of their ticks.
pub data Schedule { sequences: List<Sequence>, calls: List<Call> } where calls.size > 0

// A command that the satellite runs. `call` is the position of the call that it comes from.
pub data Event { tick: Ticks, command: Size, values: List<Int>, call: Size }

pub fn Target.parameters(self, dictionary: Dictionary, sequences: [Sequence]) -> [Argument] {
  match self {
    :command(command) => dictionary.commands[command].arguments
    :sequence(sequence) => sequences[sequence].parameters
  }
}

pub fn Target.duration(self, sequences: [Sequence]) -> Ticks {
  match self {
    :command(_) => 0
    :sequence(sequence) => sequences[sequence].duration()
  }
}

// The tick of the call's last command.
pub fn Call.last_tick(self, sequences: [Sequence]) -> Ticks { @tick + @target.duration(sequences) }

pub fn Schedule.first_tick(self) -> Ticks { @calls[0].tick }

pub fn Schedule.last_tick(self) -> Ticks {
  @calls.map(call => call.last_tick(@sequences)).max() else panic("a schedule has a call")
}

// The room that the schedule takes on board, in a file of this size.
pub fn Schedule.room(self, bytes: Int) -> Room {
  Room { sequence_slots: @sequences.size, call_slots: @calls.size, bytes }
}

// Returns the calls in `start..end`, with a table of just the sequences that they use. The table
// keeps its order, so that leaving out a call can never make a load larger.
pub fn Schedule.portion(self, start: Size, end: Size) -> Schedule {
  require start < end <= @calls.size

  var calls = copy @calls[start..end], used = List<Size>()
  for call in calls {
    if call.target is :sequence(sequence) { used.push(sequence) }
  }

  used.sort()
  used.dedup()
  for edit call in calls {
    if call.target is :sequence(sequence) {
      call.target = :sequence(used.partition_point(other => other < sequence))
    }
  }

  Schedule { sequences: used.map(sequence => @sequences[sequence]), calls }
}

pub spec fn in_tick_order(events: [Event]) -> Bool {
  every i in 0..events.size {
    every j in 0..i { events[j].tick <= events[i].tick }
  }
}

// Returns every command in the order that it runs. At one tick, earlier calls go first.
pub fn Schedule.timeline(self) -> List<Event> {
  claim every i in 0..result.size {
    every j in 0..i { result[j].tick <= result[i].tick }
  }

  var events = List<Event>()
  for position, call in @calls {
    match call.target {
      :command(command) => {
        events.push(Event { tick: call.tick, command, values: call.values, call: position })
      }
      :sequence(sequence) => for step in @sequences[sequence].steps {
        events.push(step_event(step, call, position))
      }
    }
  }

  events.sort_by_int(event => event.tick)
  events
}

fn step_event(step: Step, call: Call, position: Size) -> Event {
  values = step.operands.map(operand => match operand {
    :constant(value) => value
    :parameter(parameter) => call.values[parameter]
  })

  Event { tick: call.tick + step.offset, command: step.command, values, call: position }
}

// Returns the command as operators write it, without its tick.
pub fn Event.show(self, dictionary: Dictionary) -> Text {
  command = dictionary.commands[@command]
  var text = copy command.name
  for index, argument in command.arguments { text.add(" {argument.show(@values[index])}") }
  text
}
