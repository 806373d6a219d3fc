// Chooses where one load ends and the next begins. A position is a count of the calls before it.
// Loads are only measured here, by a `Meter`. The builder encodes them, and checks the real sizes.
import ./contacts { Contact, Gap, capacity }
import ./dictionary { Dictionary, Room }
import ./equipment { Equipment, ends_safe }
import ./load_file { Meter }
import ./route { Stranded }
import ./schedule { Event, Schedule, in_tick_order }
import ./sequences { Ticks }

// The calls in `start..end` take more room than a load has, and it isn't safe to stop among them.
pub data NoSafeStop { start: Size, end: Size, room: Room }

// The calls before this position are the longest start of the week that can be split and sent.
pub data NoContact { position: Size }

spec fn is_safe_before(dictionary: Dictionary, events: [Event], tick: Int) -> Bool {
  ends_safe(dictionary, events[..events.count(event => event.tick < tick)])
}

// The commands before the next activity's tick are exactly those of the earlier activities, and
// they leave the equipment safe.
spec fn is_safe_stop(dictionary: Dictionary, week: Schedule, events: [Event], stop: Int) -> Bool {
  0 < stop < week.calls.size
    and every event: Event {
      if week.asks_for(event) { (event.tick < week.calls[stop].tick) == (event.call < stop) }
    }
    and is_safe_before(dictionary, events, week.calls[stop].tick)
}

// Returns the positions where a load may end. `events` is the week's timeline.
pub fn safe_stops(dictionary: Dictionary, week: Schedule, events: [Event]) -> List<Size> {
  proved require in_tick_order(events)
  claim every stop in result { is_safe_stop(dictionary, week, events, stop) }

  var stops = List<Size>(), equipment = Equipment(dictionary), done: Size = 0, busy_until = 0
  for position, call in week.calls {
    invariant done <= events.size and equipment.is_after(dictionary, events[..done])
    invariant every event: Event {
      if week.asks_for(event) and event.call < position { event.tick <= busy_until }
    }

    while done < events.size and events[done].tick < call.tick {
      invariant every i in 0..done { events[i].tick < max(busy_until, call.tick) }

      equipment.run(dictionary, events, done)
      done += 1
    }

    if position > 0 and busy_until < call.tick and equipment.first_unsafe(dictionary) is none {
      prove events.count(event => event.tick < call.tick) == done
      prove is_safe_stop(dictionary, week, events, position)
      stops.push(position)
    }

    busy_until = max(busy_until, call.last_tick(week.sequences))
  }

  stops
}

spec fn call_count(loads: [Schedule]) -> Int { loads.sum(load => load.calls.size) }

// Splits the week at safe stops, into the fewest loads that fit the satellite and that the contacts
// can carry. Without contacts, every load counts as one that can be sent.
pub fn split(
  dictionary: Dictionary,
  week: Schedule,
  events: [Event],
  contacts: List<Contact>? = none,
  send_after: Ticks? = none,
) -> List<Schedule> {
  proved require in_tick_order(events)

  // Each activity goes whole into one load, and they keep their order.
  claim if succeeds {
    call_count(result) == week.calls.size
      and every i in 0..result.size { result[i].is_portion(week, call_count(result[..i])) }
  }

  claim if succeeds {
    every i in 1..result.size {
      is_safe_stop(dictionary, week, events, call_count(result[..i]))
    }
  }

  stops: List<Size> = [0] + safe_stops(dictionary, week, events) + [week.calls.size]
  last = stops.size - 1
  var meter = Meter(dictionary, week)

  // This comes first, so that a week that no contacts could help is refused for its own fault.
  furthest = furthest_that_fit(meter, stops, dictionary.limits)
  capacities = contacts.map(listed => {
    List.filled_by(last, at => capacity(listed, gap_at(week, stops, at, send_after)))
  })

  chosen = route.best(last, (from, to) => {
    if to > furthest[from] { return false }
    most_bytes = capacities else return true
    meter.room(stops[from], stops[to]).bytes <= most_bytes[from]
  }) catch Stranded { stop } {
    fail NoContact { position: stops[stop] }
  }

  var loads = List<Schedule>()
  for at in 0..chosen.size - 1 {
    invariant call_count(loads) == stops[chosen[at]]

    loads.push(week.portion(stops[chosen[at]], stops[chosen[at + 1]]))
  }

  loads
}

// Returns, for each stop but the last, the index of the furthest that a load from there has room to
// reach. Leaving out a call never makes a load larger, so each reaches as far as the one before.
fn furthest_that_fit(take meter: Meter, stops: [Size], limits: Room) -> List<Size> {
  last = stops.size - 1
  var furthest = List<Size>(), to: Size = 0
  for from, start in stops[..last] {
    while to < last and meter.room(start, stops[to + 1]).fits(limits) { to += 1 }
    if to == from {
      end = stops[from + 1]
      fail NoSafeStop { start, end, room: meter.room(start, end) }
    }

    furthest.push(to)
  }

  furthest
}

// Returns when a load that starts at this stop can be sent. That doesn't depend on where the load
// before it starts, since its last command is always after the previous stop.
fn gap_at(week: Schedule, stops: [Size], at: Size, send_after: Ticks?) -> Gap {
  earlier = week.calls[stops[max(at - 1, 0)]..stops[at]]
  previous_end = earlier.map(call => call.last_tick(week.sequences)).max() else send_after
  Gap.between(previous_end, week.calls[stops[at]].tick)
}
