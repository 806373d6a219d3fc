// Judges loads by what their files hold, with no help from the code that split them.
import ./contacts { Contact, Gap, Sending, choose }
import ./dictionary { Dictionary, Room }
import ./equipment { ends_safe, meets_needs }
import ./load_file { Flaw, Load }
import ./schedule { Event, Schedule }
import ./sequences { Ticks }

// Checks one load by itself, since the one after it may never arrive.
pub fn check_load(dictionary: Dictionary, load: Load) {
  claim succeeds
    == (load.schedule.sequences.size <= dictionary.limits.sequence_slots
      and load.schedule.calls.size <= dictionary.limits.call_slots
      and load.bytes <= dictionary.limits.bytes
      and meets_needs(dictionary, load.schedule.timeline())
      and ends_safe(dictionary, load.schedule.timeline()))

  if not load.room().fits(dictionary.limits) {
    fail flaw(load, "it needs {load.room().excess(dictionary.limits)}")
  }

  equipment.check(dictionary, load.schedule.timeline()) catch hazard {
    fail flaw(load, hazard.message())
  }
}

pub spec fn runs_before(earlier: Schedule, later: Schedule) -> Bool {
  every a: Event {
    every b: Event {
      if earlier.asks_for(a) and later.asks_for(b) { a.tick < b.tick }
    }
  }
}

// Checks that `next` is the load that comes after `load`.
pub fn check_handover(load: Load, next: Load) {
  claim succeeds
    == (next.label.build == load.label.build
      and next.label.count == load.label.count
      and next.label.number == load.label.number + 1
      and load.schedule.last_tick() < next.schedule.first_tick())

  claim if succeeds { runs_before(load.schedule, next.schedule) }

  number = Int(load.label.number)
  if next.label.build != load.label.build or next.label.count != load.label.count {
    fail flaw(next, "it's from a different build than load {number}")
  }

  if next.label.number == number { fail flaw(next, "it's given twice") }
  if next.label.number != number + 1 { fail flaw(next, "load {number + 1} is missing before it") }
  if next.schedule.first_tick() <= load.schedule.last_tick() {
    fail flaw(next, "it starts before load {number} has finished")
  }
}

// Checks consecutive loads of one build, which needn't be all of its loads.
pub fn check_loads(dictionary: Dictionary, loads: [Load]) {
  claim if succeeds {
    every load in loads { check_load(dictionary, load) succeeds }
  }

  // This follows from the first claim, but `builder.build`'s proof that its loads end safe needs it
  // spelled out.
  claim if succeeds {
    every load in loads {
      if load.schedule.timeline() returns events { ends_safe(dictionary, events) }
    }
  }

  claim if succeeds {
    every i in 1..loads.size { check_handover(loads[i - 1], loads[i]) succeeds }
  }

  // Nothing else is a reason to refuse them.
  claim if every load in loads { check_load(dictionary, load) succeeds }
      and every i in 1..loads.size { check_handover(loads[i - 1], loads[i]) succeeds } {
    succeeds
  }

  // No two loads are ever running at once, whether or not they're neighbors.
  claim if succeeds {
    every j in 0..loads.size {
      every i in 0..j { runs_before(loads[i].schedule, loads[j].schedule) }
    }
  }

  for load in loads { check_load(dictionary, load) }
  for i in 1..loads.size {
    invariant every j in 0..min(i, loads.size) {
      every k in 0..j {
        loads[k].schedule.ends_before(loads[j].schedule.first_tick())
      }
    }

    check_handover(loads[i - 1], loads[i])
  }
}

// The whole load arrives in one contact, when no earlier load is running and it isn't yet due.
pub spec fn arrives_in_time(contacts: [Contact], loads: [Load], at: Int, sending: Sending) -> Bool {
  load = loads.get(at) else return false
  any contact in contacts {
    contact.station == sending.station
      and contact.first <= sending.from
      and sending.to <= contact.last
      and (sending.to - sending.from + 1) * contact.rate >= load.bytes
  }
    and every i in 0..at { loads[i].schedule.ends_before(sending.from) }
    and every call in load.schedule.calls { sending.to < call.tick }
}

// Returns how each load is sent. The loads have already passed `check_loads`. Load 1 is sent as if
// a load before it had ended at `send_after`.
pub fn check_sending(contacts: [Contact], loads: [Load], send_after: Ticks?) -> List<Sending> {
  claim succeeds
    == (loads[0].label.number == 1 and every at, load in loads {
      any contact in contacts {
        contact.can_carry(gap_before(loads, at, send_after), load.bytes)
      }
    })

  claim if succeeds {
    result.size == loads.size and every at, load in loads {
      choose(contacts, gap_before(loads, at, send_after), load.bytes) == result[at]
    }
  }

  claim if succeeds {
    every at, sending in result { arrives_in_time(contacts, loads, at, sending) }
  }

  // Every way to send a load is after that tick, whether it's the chosen one or a backup.
  claim if succeeds and send_after is some(busy) {
    every at, sending in result {
      busy < sending.from and busy < gap_before(loads, at, send_after).first
    }
  }

  if loads[0].label.number != 1 {
    fail Flaw { message: "--contacts needs the loads from load 1 on" }
  }

  var sendings = List<Sending>()
  for at, load in loads {
    invariant sendings.size == at
      and every i in 0..at { arrives_in_time(contacts, loads, i, sendings[i]) }

    sending = choose(contacts, gap_before(loads, at, send_after), load.bytes)
      else fail Flaw { message: "no contact can carry load {load.label.number}" }
    prove if at > 0 { sendings[at - 1].from <= sending.from }
    prove every i in 0..at { loads[i].schedule.ends_before(sending.from) }
    sendings.push(sending)
  }

  sendings
}

fn gap_before(loads: [Load], at: Size, send_after: Ticks?) -> Gap {
  claim every tick: Int {
    busy_until: Int = if at > 0 { loads[at - 1].schedule.last_tick() } else { send_after else -1 }
    (result.first <= tick <= result.last) == (busy_until < tick < loads[at].schedule.first_tick())
  }

  previous_end = if at > 0 { loads[at - 1].schedule.last_tick() } else { send_after }
  Gap.between(previous_end, loads[at].schedule.first_tick())
}

fn flaw(load: Load, message: Str) -> Flaw {
  Flaw { message: "load {load.label.number}: {message}" }
}

// Returns what the satellite runs if it's sent these loads in turn.
pub fn expand(loads: [Load]) -> List<Event> {
  // No load can hide a command from the comparison, or be credited with one that none of them has.
  claim every load in loads {
    if load.schedule.timeline() returns events {
      every event in events { result.has(event) }
    }
  }

  claim every event in result {
    any load in loads { load.schedule.asks_for(event) }
  }

  loads.flat_map(load => load.schedule.timeline())
}

pub spec fn same_commands(a: [Event], b: [Event]) -> Bool {
  a.size == b.size and every i in 0..a.size {
    a[i].tick == b[i].tick and a[i].command == b[i].command and a[i].values == b[i].values
  }
}

pub fn check_request(dictionary: Dictionary, found: [Event], requested: [Event]) {
  claim succeeds == same_commands(found, requested)

  for at in 0..max(found.size, requested.size) {
    is_same = found.get(at) is some(a)
      and requested.get(at) is some(b)
      and a.tick == b.tick
      and a.command == b.command
      and a.values == b.values
    if not is_same {
      fail Flaw {
        message: "the loads run {describe(dictionary, found, at)}"
          + " where the activities ask for {describe(dictionary, requested, at)}",
      }
    }
  }
}

fn describe(dictionary: Dictionary, events: [Event], at: Int) -> Text {
  event = events.get(at) else return "nothing more"
  "{event.show(dictionary)} at tick {event.tick}"
}

pub spec fn is_whole(loads: [Load]) -> Bool {
  every at, load in loads {
    load.label.number == at + 1 and load.label.count == loads.size
  }
}

// Checks that none of the build's loads is missing. They have already passed `check_loads`.
pub fn check_whole(loads: [Load]) {
  claim succeeds == is_whole(loads)

  for at, load in loads {
    if load.label.number != at + 1 or load.label.count != loads.size {
      fail Flaw { message: "--activities needs all {load.label.count} loads of the build" }
    }
  }
}
