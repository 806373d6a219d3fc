import ./samples { week_of }

test "activities are put in order, and keep their lines" {
  week = week_of("# Monday\n9 IMAGE filter=blue ms=5 roll=-1\n2 HEATER level=high")
  expect week.lines == [3, 2]
  expect week.schedule.calls == [
    Call { tick: 2, target: :command(8), values: [2] },
    Call { tick: 9, target: :sequence(0), values: [-1, 5, 2] },
  ]
}

test week_of {
  "# none"          => fails Mistake { line: none, message: "there are no activities" }
  "-1 OPEN_SHUTTER" => fails Mistake { line: 1, message: "expected: TICK NAME ARGUMENT=VALUE..." }
  "1"               => fails Mistake { line: 1, message: "expected: TICK NAME ARGUMENT=VALUE..." }
  "1 LAUNCH"        => fails Mistake { line: 1, message: "LAUNCH isn't a sequence or a command" }
  "1 DOWNLINK"      => fails Mistake { line: 1, message: "kbps is missing" }
}

test "an argument out of range is refused, for a sequence or a command" {
  expect week_of("1 {each("DOWNLINK", "SEND_IMAGES")} kbps=2049") fails Mistake {
    line: 1,
    message: "kbps=2049 isn't allowed: expected 64..2048",
  }
}

test "a sequence may end at the last possible tick, but not after it" {
  start = Int.max_value() - 541
  expect week_of("{start} DOWNLINK kbps=64").schedule.timeline().last()?.tick == Int.max_value()
  expect week_of("{start + 1} DOWNLINK kbps=64") fails Mistake {
    line: 1,
    message: "DOWNLINK would end after the last possible tick",
  }
}
