import ./samples { kestrel, week_of }

fn verdict(text: Str) -> Text {
  check(kestrel(), week_of(text).schedule.timeline()) catch Hazard(hazard) {
    return "call {hazard.call}: {hazard.message()}"
  }

  "fine"
}

test verdict {
  samples.week_text                         => "fine"
  "1 HEATER level=high\n2 HEATER level=off" => "fine"
  "1 HEATER level=high\n2 HEATER level=low\n3 CLOSE_SHUTTER" =>
    "call 1: HEATER at tick 2 leaves heater=low, and nothing restores the safe heater=off"
  "1 OPEN_SHUTTER"                          => "call 0: OPEN_SHUTTER at tick 1 needs pointing=earth, but pointing=sun"
}

test "two sequences that are fine alone can clash when they overlap" {
  expect verdict("0 DOWNLINK kbps=64\n480 IMAGE roll=0 ms=1 filter=red")
    == "call 0: POINT_AT_SUN at tick 541 needs shutter=closed, but shutter=open"
}

test "at one tick, the later command decides the state" {
  expect verdict("5 CAMERA power=on\n5 CAMERA power=off") == "fine"
  expect verdict("5 CAMERA power=off\n5 CAMERA power=on")
    == "call 1: CAMERA at tick 5 leaves camera=on, and nothing restores the safe camera=off"
}
