// Timed calls, and the commands that they expand to. The whole week is a schedule, and so is the
// part of it in one load.
import ./arguments { Argument, allow_all }
import ./dictionary { Dictionary, Room }
import ./sequences { Sequence, Step, Ticks }

pub type Target = command(Size) | sequence(Size)
pub data Call { tick: Ticks, target: Target, values: List<Int> }

pub type Schedule { pub readonly sequences: List<Sequence>, pub readonly calls: List<Call> }
  where calls.size > 0
  claim in_start_order(@calls)

pub spec fn in_start_order(calls: [Call]) -> Bool { calls.sorted((a, b) => a.tick < b.tick) }

pub fn Schedule.new(take sequences: List<Sequence>, take calls: List<Call>) -> Schedule {
  proved require calls.size > 0, in_start_order(calls)

  Schedule { sequences, calls }
}

// A command that the satellite runs. `call` and `step` are the positions that it comes from, where
// a call of a single command has one step.
pub data Event { tick: Ticks, command: Size, values: List<Int>, call: Size, step: Size }

pub fn Target.parameters(self, dictionary: Dictionary, sequences: [Sequence]) -> [Argument] {
  match self {
    :command(command) => dictionary.commands[command].arguments
    :sequence(sequence) => sequences[sequence].parameters
  }
}

pub fn Target.duration(self, sequences: [Sequence]) -> Ticks {
  match self {
    :command(_) => 0
    :sequence(sequence) => sequences[sequence].duration()
  }
}

// The tick of the call's last command.
pub fn Call.last_tick(self, sequences: [Sequence]) -> Ticks { @tick + @target.duration(sequences) }

// The tick of the earliest call. Its first command may come later.
pub fn Schedule.first_tick(self) -> Ticks {
  claim every call in @calls { result <= call.tick }
  claim any call in @calls { result == call.tick }

  @calls[0].tick
}

pub fn Schedule.last_tick(self) -> Ticks {
  claim @first_tick() <= result
  claim @ends_before(result + 1)
  claim if @timeline() returns events {
    any event in events { event.tick == result }
  }

  @calls.map(call => call.last_tick(@sequences)).max() else panic("a schedule has a call")
}

// The room that the schedule takes on board, in a file of this size.
pub fn Schedule.room(self, bytes: Int) -> Room {
  Room { sequence_slots: @sequences.size, call_slots: @calls.size, bytes }
}

// The two run the same command or sequence, though their tables may have it in different slots.
spec fn Schedule.has_same_target(self, target: Target, whole: Schedule, original: Target) -> Bool {
  if target is :sequence(slot) and original is :sequence(from) {
    slot < @sequences.size
      and from < whole.sequences.size
      and @sequences[slot] == whole.sequences[from]
  } else {
    target == original
  }
}

// This schedule's calls are those that `whole` has from `start` on, for as far as it goes.
pub spec fn Schedule.is_portion(self, whole: Schedule, start: Int) -> Bool {
  every at, call in @calls {
    whole.calls.get(start + at) is some(original)
      and call.tick == original.tick
      and call.values == original.values
      and @has_same_target(call.target, whole, original.target)
  }
}

// Returns the calls in `start..end`, with a table of just the sequences that they use. The table
// keeps its order, so that leaving out a call can never make a load larger.
pub fn Schedule.portion(self, start: Size, end: Size) -> Schedule {
  require start < end <= @calls.size
  claim result.calls.size == end - start and result.is_portion(self, start)

  used = used_slots(@calls[start..end])
  var calls = copy @calls[start..end]
  for edit call in calls {
    if call.target is :sequence(sequence) { call.target = :sequence(position_in(used, sequence)) }
  }

  prove every at in 0..calls.size {
    if @calls[start + at].target is :sequence(from) {
      calls[at].target is :sequence(slot) and used.get(slot) == from
    }
  }

  Schedule(used.map(sequence => @sequences[sequence]), calls)
}

fn used_slots(calls: [Call]) -> List<Size> {
  claim result.sorted((a, b) => a < b)
  claim every call in calls {
    if call.target is :sequence(slot) { result.has(slot) }
  }

  var used = List<Size>()
  for call in calls {
    if call.target is :sequence(slot) { used.push(slot) }
  }

  used.sort()
  used.dedup()
  used
}

fn position_in(used: [Size], slot: Size) -> Size {
  claim if used.sorted((a, b) => a < b) and used.has(slot) { used.get(result) == slot }

  used.partition_point(other => other < slot)
}

pub spec fn in_tick_order(events: [Event]) -> Bool {
  every i in 0..events.size {
    every j in 0..i { events[j].tick <= events[i].tick }
  }
}

pub spec fn Schedule.step_count(self, call: Call) -> Int {
  match call.target {
    :command(_) => 1
    :sequence(slot) => @sequences.get(slot)?.steps.size else 0
  }
}

pub spec fn Event.is_step(self, call: Call, step: Step) -> Bool {
  @tick == call.tick + step.offset
    and @command == step.command
    and @values.size == step.operands.size
    and every i in 0..@values.size {
      match step.operands[i] {
        :constant(value) => @values[i] == value
        :parameter(parameter) => call.values.get(parameter) == @values[i]
      }
    }
}

// The event has the tick, the command and the values of the step that it says it comes from.
pub spec fn Schedule.asks_for(self, event: Event) -> Bool {
  call = @calls.get(event.call) else return false
  match call.target {
    :command(command) => {
      event.step == 0
        and event.tick == call.tick
        and event.command == command
        and event.values == call.values
    }
    :sequence(slot) => {
      @sequences.get(slot) is some(sequence)
        and sequence.steps.get(event.step) is some(step)
        and event.is_step(call, step)
    }
  }
}

pub spec fn Schedule.ends_before(self, tick: Int) -> Bool {
  every event: Event {
    if @asks_for(event) { event.tick < tick }
  }
}

pub spec fn has_step(events: [Event], call: Int, step: Int) -> Bool {
  any event in events { event.call == call and event.step == step }
}

pub spec fn Event.is_listed_before(self, other: Event) -> Bool {
  @call < other.call or (@call == other.call and @step < other.step)
}

// Returns every command in the order that it runs. At one tick, earlier calls go first.
pub fn Schedule.timeline(self) -> List<Event> {
  claim in_tick_order(result)

  // Nothing is added, moved or given another value.
  claim every event in result { @asks_for(event) }

  // No step is lost.
  claim every position in 0..@calls.size {
    every step in 0..@step_count(@calls[position]) { has_step(result, position, step) }
  }

  // Steps that share a tick run in the order that they're listed, so none runs twice.
  claim every i in 0..result.size {
    every j in 0..i {
      result[j].tick != result[i].tick or result[j].is_listed_before(result[i])
    }
  }

  var events = @events_by_call()
  events.sort_by_int(event => event.tick)
  events
}

fn Schedule.events_by_call(self) -> List<Event> {
  claim @lists_up_to(result, @calls.size, 0)

  var events = List<Event>()
  for position, call in @calls {
    // The earlier calls are done, and none of this one's steps is.
    invariant @lists_up_to(events, position, 0)

    match call.target {
      :command(command) => {
        values = call.values
        events.push(Event { tick: call.tick, command, values, call: position, step: 0 })
      }
      :sequence(sequence) => for index, step in @sequences[sequence].steps {
        invariant @lists_up_to(events, position, index)

        events.push(step_event(step, call, position, index))
      }
    }
  }

  events
}

// The events are all of the steps before this step of this call, in the order that they're listed.
spec fn Schedule.lists_up_to(self, events: [Event], call: Int, step: Int) -> Bool {
  every event in events {
    @asks_for(event) and (event.call < call or (event.call == call and event.step < step))
  }
    and every i in 0..events.size {
      every j in 0..i { events[j].is_listed_before(events[i]) }
    }
    and every done in 0..min(call, @calls.size) {
      every index in 0..@step_count(@calls[done]) { has_step(events, done, index) }
    }
    and every index in 0..step { has_step(events, call, index) }
}

fn step_event(step: Step, call: Call, position: Size, index: Size) -> Event {
  claim result.is_step(call, step) and result.call == position and result.step == index

  values = step.operands.map(operand => match operand {
    :constant(value) => value
    :parameter(parameter) => call.values[parameter]
  })

  Event {
    tick: call.tick + step.offset,
    command: step.command,
    values,
    call: position,
    step: index,
  }
}

pub spec fn Call.is_in_range(self, dictionary: Dictionary, sequences: [Sequence]) -> Bool {
  match @target {
    :command(at) =>
      dictionary.commands.get(at) is some(command) and allow_all(command.arguments, @values)
    :sequence(at) => sequences.get(at) is some(sequence) and allow_all(sequence.parameters, @values)
  }
}

pub spec fn Schedule.is_in_range(self, dictionary: Dictionary) -> Bool {
  every sequence in @sequences { sequence.is_in_range(dictionary) }
    and every call in @calls { call.is_in_range(dictionary, @sequences) }
}

// The command has one value for each of its arguments, in the range that the dictionary gives it.
pub spec fn Event.is_in_range(self, dictionary: Dictionary) -> Bool {
  dictionary.commands.get(@command) is some(command) and allow_all(command.arguments, @values)
}

pub proof fn commands_stay_in_range(dictionary: Dictionary, schedule: Schedule) {
  require schedule.is_in_range(dictionary)
  claim every event: Event {
    if schedule.asks_for(event) { event.is_in_range(dictionary) }
  }
}

// Returns the command as operators write it, without its tick.
pub fn Event.show(self, dictionary: Dictionary) -> Text {
  command = dictionary.commands[@command]
  var text = copy command.name
  for index, argument in command.arguments { text.add(" {argument.show(@values[index])}") }
  text
}
