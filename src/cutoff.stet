// Takes the part of the week that's up to a tick.
import ./activities { Week }
import ./schedule { Call, Event, Schedule }
import ./sequences { Ticks }
import ./source { Mistake }

// The activities to load, as a week of their own, and the later ones in order.
pub data Cut { kept: Week, left_out: List<Call> }

// Keeps the whole week if there's no tick. Whether what's kept ends safe is judged later, as it is
// for any week.
pub fn cut(take week: Week, until: Ticks?) -> Cut {
  claim if until is none { succeeds and result.kept == old week }

  // Each activity is either kept or left out, and those that start after the tick are left out.
  claim if succeeds {
    result.left_out == (old week).schedule.calls[result.kept.schedule.calls.size..]
  }

  claim if succeeds and until is some(last) {
    result.kept.schedule.is_portion((old week).schedule, 0)
      and every call in result.left_out { call.tick > last }
  }

  // What's kept only counts as cut short if something is left out.
  claim if succeeds and until is not none {
    result.kept.cut_at == if result.left_out.is_empty() { none } else { until }
  }

  // What's kept runs all of the week's commands up to the tick, and nothing else.
  claim if succeeds and until is some(last) {
    every event: Event {
      result.kept.schedule.asks_for(event)
        == ((old week).schedule.asks_for(event) and event.tick <= last)
    }
  }

  // A tick is only refused if it's before every activity, or inside one.
  claim if until is some(last) {
    original = (old week).schedule
    fails
      == (last < original.first_tick()
        or any call in original.calls { call.tick <= last < call.last_tick(original.sequences) })
  }

  tick = until else return Cut { kept: week, left_out: [] }
  whole = week.schedule
  count = whole.calls.partition_point(call => call.tick <= tick)
  if count == 0 {
    fail Mistake { line: none, message: "there are no activities up to tick {tick}" }
  }

  for at, call in whole.calls[..count] {
    end = call.last_tick(whole.sequences)
    if end > tick {
      message = "can't stop at tick {tick}: this activity runs from tick {call.tick} to {end}"
      fail Mistake { line: week.lines[at], message }
    }
  }

  cut_at = if count < whole.calls.size { until } else { none }
  kept = Week { schedule: whole.portion(0, count), lines: copy week.lines[..count], cut_at }
  Cut { kept, left_out: copy whole.calls[count..] }
}
