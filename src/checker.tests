import ./load_file { Label }
import ./samples { kestrel, week_of }

fn load_of(text: Str, number: u32 = 1, build: u32 = 7, bytes: Size = 128) -> Load {
  Load { label: Label { build, number, count: 3 }, schedule: week_of(text).schedule, bytes }
}

fn verdict(loads: [Load]) -> Text {
  check_loads(kestrel(), loads) catch Flaw { message } { return message }
  "fine"
}

test "a load may fill the satellite, but no more" {
  expect verdict([load_of("1 CLOSE_SHUTTER\n".repeat(6))]) == "fine"
  expect verdict([load_of("1 CLOSE_SHUTTER\n".repeat(7), bytes: 129)])
    == "load 1: it needs 7 call slots (the limit is 6) and 129 bytes (the limit is 128)"

  var smaller = kestrel()
  smaller.limits.sequence_slots = 1
  expect check_load(smaller, load_of("1 CLOSE_SHUTTER")) fails Flaw {
    message: "load 1: it needs 2 sequence slots (the limit is 1)",
  }
}

test "a load can't count on the next one to make things safe" {
  expect verdict([load_of("1 CAMERA power=on"), load_of("2 CAMERA power=off", 2)])
    == "load 1: CAMERA at tick 1 leaves camera=on, and nothing restores the safe camera=off"
}

test "each load follows the one before it" {
  first = load_of("0 DOWNLINK kbps=64\n1 CLOSE_SHUTTER")
  expect verdict([first, load_of("542 CLOSE_SHUTTER", 2)]) == "fine"
  expect verdict([first, load_of("541 CLOSE_SHUTTER", 2)])
    == "load 2: it starts before load 1 has finished"
  expect verdict([first, load_of("542 CLOSE_SHUTTER", 3)]) == "load 3: load 2 is missing before it"
  expect verdict([first, first]) == "load 1: it's given twice"
  expect verdict([first, load_of("542 CLOSE_SHUTTER", 2, build: 8)])
    == "load 2: it's from a different build than load 1"
}

fn difference(text: Str) -> Text {
  requested = week_of("1 RADIO power=on\n2 RADIO power=off").schedule.timeline()
  check_request(kestrel(), expand([load_of(text)]), requested) catch Flaw { message } {
    return message.trim_prefix("the loads run ").replace(" where the activities ask for ", " / ")
  }

  "none"
}

test difference {
  "1 RADIO power=on\n2 RADIO power=off"                 => "none"
  "2 RADIO power=on"                                    => "RADIO power=on at tick 2 / RADIO power=on at tick 1"
  "1 RADIO power=off"                                   => "RADIO power=off at tick 1 / RADIO power=on at tick 1"
  "1 CAMERA power=on"                                   => "CAMERA power=on at tick 1 / RADIO power=on at tick 1"
  "1 RADIO power=on"                                    => "nothing more / RADIO power=off at tick 2"
  "1 RADIO power=on\n2 RADIO power=off\n3 OPEN_SHUTTER" => "OPEN_SHUTTER at tick 3 / nothing more"
}
