// Takes the part of the week that's up to a tick.
import ./activities { Week }
import ./schedule { Call, Schedule }
import ./sequences { Ticks }
import ./source { Mistake }

// The activities to load, as a week of their own, and the later ones in order.
pub data Cut { kept: Week, left_out: List<Call> }

// Keeps the whole week if there's no tick. Whether what's kept ends safe is judged later, as it is
// for any week.
pub fn cut(take week: Week, until: Ticks?) -> Cut {
  tick = until else return Cut { kept: week, left_out: [] }
  whole = week.schedule
  count = whole.calls.partition_point(call => call.tick <= tick)
  if count == 0 {
    fail Mistake { line: none, message: "there are no activities up to tick {tick}" }
  }

  for at, call in whole.calls[..count] {
    end = call.last_tick(whole.sequences)
    if end > tick {
      message = "can't stop at tick {tick}: this activity runs from tick {call.tick} to {end}"
      fail Mistake { line: week.lines[at], message }
    }
  }

  kept = Week { schedule: whole.portion(0, count), lines: copy week.lines[..count] }
  Cut { kept, left_out: copy whole.calls[count..] }
}
