import ./source { Mistake }

const line = Line { number: 7, first: "0", rest: [] }
const roll = Argument { name: "roll", bounds: Bounds { low: -30, high: 30 } }
const mode = Argument { name: "mode", bounds: Bounds { low: 0, high: 1 }, choices: ["on", "off"] }

test "both ends of a range are allowed, and nothing beyond them" {
  expect roll.parse(line, "-30") == -30 and roll.parse(line, "30") == 30
  expect roll.parse(line, "31") fails Mistake {
    line: 7,
    message: "roll=31 isn't allowed: expected -30..30",
  }

  expect roll.value_of(each("-31", "", "on", "18446744073709551616")) is none
}

test "a choice is written by its name" {
  expect mode.show(mode.parse(line, "off")) == "mode=off"
  expect mode.parse(line, "1") fails Mistake {
    message: "mode=1 isn't allowed: expected on or off",
    ..,
  }
}

test "a value takes only the bits that its range needs" {
  expect roll.bounds.width() == 6 and mode.bounds.width() == 1
  expect Bounds { low: 5, high: 5 }.width() == 0
  expect Bounds { low: Int.min_value(), high: Int.max_value() }.width() == 64
  expect roll.bounds.unpack(60) == 30 and roll.bounds.unpack(61) is none
}

test "arguments are named, in any order, exactly once" {
  expect in_order(line, [roll, mode], ["mode=on", "roll=3"]) == ["3", "on"]
  expect in_order(line, [roll], []) fails Mistake { message: "roll is missing", .. }
  expect in_order(line, [roll], ["yaw=1"]) fails Mistake { message: "unknown argument yaw", .. }
  expect in_order(line, [roll], ["roll=1", "roll=2"]) fails Mistake {
    message: "roll is given twice",
    ..,
  }

  expect in_order(line, [roll], ["1"]) fails Mistake {
    message: "expected NAME=VALUE, but found '1'",
    ..,
  }
}
