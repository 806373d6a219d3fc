// Tracks the equipment's states as commands run. Every run starts from the safe state.
import ./dictionary { Dictionary, Need }
import ./schedule { Event }

// The value of each of the dictionary's states.
pub type Equipment { pub readonly values: List<Size> }

// What's wrong with a timeline, and the position of the call to blame.
pub data Hazard { call: Size, problem: Problem }

// An unsafe end keeps its two phrases apart, so that a caller can word it in another way.
pub type Problem = unmet_need(message: Text) | unsafe_end(cause: Text, safe: Text)

pub fn Hazard.message(self) -> Text {
  match @problem {
    :unmet_need(message) => message
    :unsafe_end(cause, safe) => "{cause}, and nothing restores the safe {safe}"
  }
}

// A state has the value that the latest command to set it gave it, or else its safe one.
pub spec fn value_after(dictionary: Dictionary, events: [Event], state: Size) -> Size? {
  last = events.last() else return dictionary.states.get(state)?.safe
  command = try dictionary.commands.get(last.command)
  match command.sets.get(state) {
    some(:to(value)) => value
    some(:by_choice(argument, values)) => values.get(try last.values.get(argument))
    none => value_after(dictionary, events[..events.size - 1], state)
  }
}

pub spec fn ends_safe(dictionary: Dictionary, events: [Event]) -> Bool {
  every state in 0..dictionary.states.size {
    value_after(dictionary, events, state) == dictionary.states[state].safe
  }
}

spec fn may_follow(dictionary: Dictionary, earlier: [Event], event: Event) -> Bool {
  dictionary.commands.get(event.command) is some(command)
    and every need in command.needs { value_after(dictionary, earlier, need.state) == need.value }
}

pub spec fn meets_needs(dictionary: Dictionary, events: [Event]) -> Bool {
  every at in 0..events.size { may_follow(dictionary, events[..at], events[at]) }
}

pub spec fn Equipment.is_after(self, dictionary: Dictionary, events: [Event]) -> Bool {
  @values.size == dictionary.states.size
    and every state in 0..@values.size { value_after(dictionary, events, state) == @values[state] }
}

pub fn Equipment.new(dictionary: Dictionary) -> Equipment {
  Equipment { values: dictionary.states.map(state => state.safe) }
}

// Runs `events[at]`. The earlier events are passed only so that the claims can speak of them.
pub fn Equipment.run(edit self, dictionary: Dictionary, events: [Event], at: Size) {
  proved require at < events.size, @is_after(dictionary, events[..at])
  claim @is_after(dictionary, events[..at + 1])

  event = events[at]
  for state, effect in dictionary.commands[event.command].sets {
    @values[state] = match effect {
      :to(value) => value
      :by_choice(argument, values) => values[event.values[argument]]
    }
  }
}

pub fn Equipment.first_unsafe(self, dictionary: Dictionary) -> Size? {
  for state, value in @values {
    if value != dictionary.states[state].safe { return state }
  }

  none
}

// Fails unless each command finds the states that it needs, and the last leaves them all safe.
pub fn check(dictionary: Dictionary, events: [Event]) {
  claim succeeds == (meets_needs(dictionary, events) and ends_safe(dictionary, events))

  var equipment = Equipment(dictionary)
  for at, event in events {
    invariant equipment.is_after(dictionary, events[..at])
    invariant every done in 0..at { may_follow(dictionary, events[..done], events[done]) }

    for need in dictionary.commands[event.command].needs {
      found = equipment.values[need.state]
      if found != need.value { fail unmet_need(dictionary, event, need, found) }
    }

    equipment.run(dictionary, events, at)
  }

  if equipment.first_unsafe(dictionary) is some(state) {
    fail left_unsafe(dictionary, events, state, equipment.values[state])
  }
}

fn unmet_need(dictionary: Dictionary, event: Event, need: Need, found: Size) -> Hazard {
  state = dictionary.states[need.state]
  message = "{dictionary.commands[event.command].name} at tick {event.tick}"
    + " needs {state.show(need.value)}, but {state.show(found)}"
  Hazard { call: event.call, problem: :unmet_need(message) }
}

fn left_unsafe(dictionary: Dictionary, events: [Event], position: Size, found: Size) -> Hazard {
  state = dictionary.states[position]
  event = events.last_where(each => dictionary.commands[each.command].sets.has(position))
    else panic("only a command can make a state unsafe")
  name = dictionary.commands[event.command].name
  cause = "{name} at tick {event.tick} leaves {state.show(found)}"
  Hazard { call: event.call, problem: :unsafe_end(cause, state.show(state.safe)) }
}
