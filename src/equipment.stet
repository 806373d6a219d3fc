// Tracks the equipment's states as commands run. Every run starts from the safe state.
import ./dictionary { Dictionary, Need }
import ./schedule { Event }
import ./sequences { Ticks }

// The value of each of the dictionary's states.
pub type Equipment { pub readonly values: List<Size> }

// What's wrong with a timeline, and the position of the call to blame.
pub data Hazard { call: Size, message: Text }

// A state has the value that the latest command to set it gave it, or else its safe one.
pub spec fn value_after(dictionary: Dictionary, events: [Event], state: Size) -> Size? {
  last = events.last() else return dictionary.states.get(state)?.safe
  command = try dictionary.commands.get(last.command)
  match command.sets.get(state) {
    some(:to(value)) => value
    some(:by_choice(argument, values)) => values.get(try last.values.get(argument))
    none => value_after(dictionary, events[..events.size - 1], state)
  }
}

pub spec fn ends_safe(dictionary: Dictionary, events: [Event]) -> Bool {
  every state in 0..dictionary.states.size {
    value_after(dictionary, events, state) == dictionary.states[state].safe
  }
}

spec fn may_follow(dictionary: Dictionary, earlier: [Event], event: Event) -> Bool {
  dictionary.commands.get(event.command) is some(command)
    and every need in command.needs { value_after(dictionary, earlier, need.state) == need.value }
}

pub spec fn meets_needs(dictionary: Dictionary, events: [Event]) -> Bool {
  every at in 0..events.size { may_follow(dictionary, events[..at], events[at]) }
}

pub spec fn Equipment.is_after(self, dictionary: Dictionary, events: [Event]) -> Bool {
  @values.size == dictionary.states.size
    and every state in 0..@values.size { value_after(dictionary, events, state) == @values[state] }
}

pub fn Equipment.new(dictionary: Dictionary) -> Equipment {
  Equipment { values: dictionary.states.map(state => state.safe) }
}

// Runs `events[at]`. The earlier events are passed only so that the claims can speak of them.
pub fn Equipment.run(edit self, dictionary: Dictionary, events: [Event], at: Size) {
  proved require at < events.size, @is_after(dictionary, events[..at])
  claim @is_after(dictionary, events[..at + 1])

  event = events[at]
  for state, effect in dictionary.commands[event.command].sets {
    @values[state] = match effect {
      :to(value) => value
      :by_choice(argument, values) => values[event.values[argument]]
    }
  }
}

pub fn Equipment.first_unsafe(self, dictionary: Dictionary) -> Size? {
  for state, value in @values {
    if value != dictionary.states[state].safe { return state }
  }

  none
}

// Fails unless each command finds the states that it needs, and the last leaves them all safe.
// If the timeline was cut short at a tick, then an unsafe end is blamed on that.
pub fn check(dictionary: Dictionary, events: [Event], cut_at: Ticks? = none) {
  claim succeeds == (meets_needs(dictionary, events) and ends_safe(dictionary, events))

  var equipment = Equipment(dictionary)
  for at, event in events {
    invariant equipment.is_after(dictionary, events[..at])
    invariant every done in 0..at { may_follow(dictionary, events[..done], events[done]) }

    for need in dictionary.commands[event.command].needs {
      found = equipment.values[need.state]
      if found != need.value { fail unmet_need(dictionary, event, need, found) }
    }

    equipment.run(dictionary, events, at)
  }

  if equipment.first_unsafe(dictionary) is some(state) {
    fail left_unsafe(dictionary, events, state, equipment.values[state], cut_at)
  }
}

fn unmet_need(dictionary: Dictionary, event: Event, need: Need, found: Size) -> Hazard {
  state = dictionary.states[need.state]
  message = "{dictionary.commands[event.command].name} at tick {event.tick}"
    + " needs {state.show(need.value)}, but {state.show(found)}"
  Hazard { call: event.call, message }
}

fn left_unsafe(
  dictionary: Dictionary,
  events: [Event],
  position: Size,
  found: Size,
  cut_at: Ticks?,
) -> Hazard {
  state = dictionary.states[position]
  event = events.last_where(each => dictionary.commands[each.command].sets.has(position))
    else panic("only a command can make a state unsafe")
  cause =
    "{dictionary.commands[event.command].name} at tick {event.tick}" + " leaves {state.show(found)}"
  safe = state.show(state.safe)
  message = match cut_at {
    some(tick) => "can't stop at tick {tick}: {cause}, and the safe state is {safe}"
    none => "{cause}, and nothing restores the safe {safe}"
  }

  Hazard { call: event.call, message }
}
