import ./samples { kestrel, week_of }

fn stops_in(text: Str) -> List<Size> {
  week = week_of(text).schedule
  safe_stops(kestrel(), week, week.timeline())
}

test "a load doesn't stop while the equipment is unsafe" {
  expect stops_in("1 CAMERA power=on\n2 CLOSE_SHUTTER\n3 CAMERA power=off\n4 CLOSE_SHUTTER") == [3]
}

test "a load doesn't stop within a tick" {
  expect stops_in("0 CLOSE_SHUTTER\n0 CLOSE_SHUTTER\n1 CLOSE_SHUTTER") == [2]
  expect stops_in("0 DOWNLINK kbps=64\n541 CLOSE_SHUTTER\n542 CLOSE_SHUTTER") == [2]
}

test "a load doesn't stop while a sequence is running, even if the equipment is safe" {
  expect stops_in("0 DOWNLINK kbps=64\n1 POINT_AT_SUN\n2 POINT_AT_EARTH roll=0").is_empty()
}

// Returns how many calls each of the example's loads has.
fn split_example(sequence_slots: Int, call_slots: Int, bytes: Int) -> List<Int> {
  known = Dictionary { ..kestrel(), limits: Room { sequence_slots, call_slots, bytes } }
  week = week_of(samples.week_text).schedule
  split(known, week, week.timeline()).map(load => load.calls.size)
}

test split_example {
  2, 9, 999 => [9]
  2, 8, 999 => [8, 1]
  2, 7, 999 => [5, 4]
  1, 9, 999 => [4, 1, 3, 1]
  2, 9, 70  => [4, 1, 3, 1]
  2, 3, 999 => fails NoSafeStop { start: 0, end: 4, .. }
  0, 9, 999 => fails NoSafeStop { start: 0, end: 4, .. }
  2, 9, 0   => fails NoSafeStop { start: 0, end: 4, .. }
}

test "a stretch that doesn't fit is reported with the room that it takes" {
  expect split_example(2, 9, 64) fails NoSafeStop { room, .. }
    and room == Room { sequence_slots: 1, call_slots: 4, bytes: 65 }
}
