// Chooses where one load ends and the next begins. A position is a count of the calls before it.
import ./contacts { Contact, Gap, capacity }
import ./dictionary { Dictionary, Room }
import ./equipment { Equipment, ends_safe }
import ./load_file { Meter }
import ./route { Stranded }
import ./schedule { Event, Schedule, in_tick_order }
import ./sequences { Ticks }

// The calls in `start..end` don't fit in one load, and it isn't safe to stop among them.
pub data NoSafeStop { start: Size, end: Size }

// The calls before this position are the longest start of the week that can be split and sent.
pub data NoContact { position: Size }

spec fn is_safe_before(dictionary: Dictionary, events: [Event], tick: Int) -> Bool {
  ends_safe(dictionary, events[..events.count(event => event.tick < tick)])
}

// The commands before the next activity's tick are exactly those of the earlier activities, and
// they leave the equipment safe.
spec fn is_safe_stop(dictionary: Dictionary, week: Schedule, events: [Event], stop: Int) -> Bool {
  0 < stop < week.calls.size
    and every event: Event {
      if week.asks_for(event) { (event.tick < week.calls[stop].tick) == (event.call < stop) }
    }
    and is_safe_before(dictionary, events, week.calls[stop].tick)
}

// Returns the positions where a load may end. `events` is the week's timeline.
pub fn safe_stops(dictionary: Dictionary, week: Schedule, events: [Event]) -> List<Size> {
  proved require in_tick_order(events)
  claim every stop in result { is_safe_stop(dictionary, week, events, stop) }

  var stops = List<Size>(), equipment = Equipment(dictionary), done: Size = 0, busy_until = 0
  for position, call in week.calls {
    invariant done <= events.size and equipment.is_after(dictionary, events[..done])
    invariant every stop in stops { is_safe_stop(dictionary, week, events, stop) }
    invariant every event: Event {
      if week.asks_for(event) and event.call < position { event.tick <= busy_until }
    }

    while done < events.size and events[done].tick < call.tick {
      invariant every i in 0..done { events[i].tick < max(busy_until, call.tick) }

      equipment.run(dictionary, events, done)
      done += 1
    }

    if position > 0 and busy_until < call.tick and equipment.first_unsafe(dictionary) is none {
      prove events.count(event => event.tick < call.tick) == done
      prove is_safe_stop(dictionary, week, events, position)
      stops.push(position)
    }

    busy_until = max(busy_until, call.last_tick(week.sequences))
  }

  stops
}

// This measures a load by encoding it, so there's no estimate that could differ from the file.
pub fn room_for(dictionary: Dictionary, week: Schedule, start: Size, end: Size) -> Room {
  load = week.portion(start, end)
  load.room(load_file.frame_bytes + load_file.encode_body(dictionary, load).size)
}

spec fn call_count(loads: [Schedule]) -> Int { loads.sum(load => load.calls.size) }

// Splits the week at safe stops. Each load goes as far as it can, which takes the fewest loads.
pub fn split(dictionary: Dictionary, week: Schedule, events: [Event]) -> List<Schedule> {
  proved require in_tick_order(events)

  // Each activity goes whole into one load, and they keep their order.
  claim if succeeds {
    call_count(result) == week.calls.size
      and every i in 0..result.size { result[i].is_portion(week, call_count(result[..i])) }
  }

  claim if succeeds {
    every i in 1..result.size {
      is_safe_stop(dictionary, week, events, call_count(result[..i]))
    }
  }

  stops: List<Size> = [0] + safe_stops(dictionary, week, events) + [week.calls.size]
  var loads = List<Schedule>(), from = 0
  while from < stops.size - 1 {
    invariant 0 <= from < stops.size and call_count(loads) == stops[from]

    to = from + furthest_stop(dictionary, week, stops[from..])
    if to == from { fail NoSafeStop { start: stops[from], end: stops[from + 1] } }
    loads.push(week.portion(stops[from], stops[to]))
    from = to
  }

  loads
}

// Returns the index of the furthest stop that a load can reach from the first. The search doubles
// before it halves, so that its cost depends on the size of a load and not of the week.
fn furthest_stop(dictionary: Dictionary, week: Schedule, stops: [Size]) -> Int {
  var reached = 0, too_far = stops.size
  while reached + 1 < too_far {
    tried = min(2 * reached + 1, (reached + too_far) / 2)
    if room_for(dictionary, week, stops[0], stops[tried]).fits(dictionary.limits) {
      reached = tried
    } else {
      too_far = tried
    }
  }

  reached
}

// Splits the week at safe stops, into the fewest loads that the contacts can carry.
pub fn split_for_contacts(
  dictionary: Dictionary,
  week: Schedule,
  events: [Event],
  contacts: [Contact],
  send_after: Ticks?,
) -> List<Schedule> {
  proved require in_tick_order(events)

  // Contacts only change which of the safe stops are used.
  claim if succeeds {
    call_count(result) == week.calls.size
      and every i in 0..result.size { result[i].is_portion(week, call_count(result[..i])) }
  }

  claim if succeeds {
    every i in 1..result.size {
      is_safe_stop(dictionary, week, events, call_count(result[..i]))
    }
  }

  stops: List<Size> = [0] + safe_stops(dictionary, week, events) + [week.calls.size]
  last = stops.size - 1
  capacities = List.filled_by(last, at => capacity(contacts, gap_at(week, stops, at, send_after)))
  var meter = Meter(dictionary, week)
  chosen = route.best(last, (from, to) => {
    room = meter.room(stops[from], stops[to])
    room.fits(dictionary.limits) and room.bytes <= capacities[from]
  }) catch Stranded { stop } {
    fail NoContact { position: stops[stop] }
  }

  var loads = List<Schedule>()
  for at in 0..chosen.size - 1 {
    invariant call_count(loads) == stops[chosen[at]]

    loads.push(week.portion(stops[chosen[at]], stops[chosen[at + 1]]))
  }

  loads
}

// Returns when a load that starts at this stop can be sent. That doesn't depend on where the load
// before it starts, since its last command is always after the previous stop.
fn gap_at(week: Schedule, stops: [Size], at: Size, send_after: Ticks?) -> Gap {
  earlier = week.calls[stops[max(at - 1, 0)]..stops[at]]
  previous_end = earlier.map(call => call.last_tick(week.sequences)).max() else send_after
  Gap.between(previous_end, week.calls[stops[at]].tick)
}
