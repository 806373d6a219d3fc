import ./samples { week_of }

// The downlink runs from tick 100 to 641.
const listed = """
  900 HEATER level=off
  100 DOWNLINK kbps=64
  800 HEATER level=low
  0   CLOSE_SHUTTER
  200 CLOSE_SHUTTER
  800 CLOSE_SHUTTER
  """

// Returns the lines that are kept, and the ticks that are left out.
fn cut_at(until: Ticks?) -> (List<Int>, List<Ticks>) {
  Cut { kept, left_out } = cut(week_of(listed), until)
  (kept.lines, left_out?.calls.map(call => call.tick) else [])
}

test cut_at {
  0               => ([4], [100, 200, 800, 800, 900])
  99              => ([4], [100, 200, 800, 800, 900])
  641             => ([4, 2, 5], [800, 800, 900])
  799             => ([4, 2, 5], [800, 800, 900])
  800             => ([4, 2, 5, 3, 6], [900])
  900             => ([4, 2, 5, 3, 6, 1], [])
  Int.max_value() => ([4, 2, 5, 3, 6, 1], [])
  none            => ([4, 2, 5, 3, 6, 1], [])
}

test "a tick inside an activity is refused, even if one that starts later has finished" {
  tick = each(100, 199, 200, 640)
  expect cut_at(tick) fails Mistake { line: 2, message }
    and message == "can't stop at tick {tick}: this activity runs from tick 100 to 641"
}

test "of several activities that run across the tick, the one that starts first is named" {
  expect cut(week_of("20 DOWNLINK kbps=64\n10 DOWNLINK kbps=64"), 30) fails Mistake { line: 2, .. }
}

test "a tick before every activity is refused" {
  expect cut(week_of("5 CLOSE_SHUTTER"), 4) fails Mistake {
    line: none,
    message: "there are no activities up to tick 4",
  }
}
