// Takes the part of the week that's up to a tick.
import ./activities { Week }
import ./equipment { Hazard }
import ./schedule { Call, Event, Schedule }
import ./sequences { Ticks }
import ./source { Mistake }

// The activities to load, as a week of their own, and the others if the week was cut short.
pub data Cut { kept: Week, left_out: LeftOut? }

// The activities that start after a tick, in order.
pub data LeftOut { after: Ticks, calls: List<Call> } where calls.size > 0

// Keeps the whole week if there's no tick. Whether what's kept ends safe is judged later, as it is
// for any week.
pub fn cut(take week: Week, until: Ticks?) -> Cut {
  claim if until is none { succeeds and result.kept == old week }

  // Each activity is either kept or left out, and those that start after the tick are left out.
  claim if succeeds {
    later = (old week).schedule.calls[result.kept.schedule.calls.size..]
    if later.is_empty() {
      result.left_out is none
    } else {
      result.left_out is some(rest) and rest.calls == later
    }
  }

  claim if succeeds and until is not none {
    result.kept.schedule.is_portion((old week).schedule, 0)
  }

  claim if succeeds and result.left_out is some(rest) {
    rest.after == until and every call in rest.calls { call.tick > rest.after }
  }

  // What's kept runs all of the week's commands up to the tick, and nothing else.
  claim if succeeds and until is some(last) {
    every event: Event {
      result.kept.schedule.asks_for(event)
        == ((old week).schedule.asks_for(event) and event.tick <= last)
    }
  }

  // A tick is only refused if it's before every activity, or inside one.
  claim if until is some(last) {
    original = (old week).schedule
    fails
      == (last < original.first_tick()
        or any call in original.calls { call.tick <= last < call.last_tick(original.sequences) })
  }

  tick = until else return Cut { kept: week, left_out: none }
  whole = week.schedule
  count = whole.calls.partition_point(call => call.tick <= tick)
  if count == 0 {
    fail Mistake { line: none, message: "there are no activities up to tick {tick}" }
  }

  for at, call in whole.calls[..count] {
    end = call.last_tick(whole.sequences)
    if end > tick {
      fail cannot_stop(tick, week.lines[at], "this activity runs from tick {call.tick} to {end}")
    }
  }

  kept = Week { schedule: whole.portion(0, count), lines: copy week.lines[..count] }
  if count == whole.calls.size { return Cut { kept, left_out: none } }
  Cut { kept, left_out: LeftOut { after: tick, calls: copy whole.calls[count..] } }
}

// Words a hazard in what's kept. If the week was cut short, an unsafe end is blamed on the tick,
// since the week itself may be fine.
pub fn Cut.blame(self, hazard: Hazard) -> Mistake {
  line = @kept.lines[hazard.call]
  if @left_out is some(rest) and hazard.problem is :unsafe_end(cause, safe) {
    return cannot_stop(rest.after, line, "{cause}, and the safe state is {safe}")
  }

  Mistake { line, message: hazard.message() }
}

fn cannot_stop(tick: Ticks, line: Int, reason: Str) -> Mistake {
  Mistake { line, message: "can't stop at tick {tick}: {reason}" }
}
