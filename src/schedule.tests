import ./samples { kestrel, week_of }

fn timeline_of(text: Str) -> List<Text> {
  week_of(text).schedule.timeline().map(event => "{event.tick} {event.show(kestrel())}")
}

test "a sequence's steps count from its call, and other activities fall between them" {
  expect timeline_of("155 HEATER level=low\n100 DOWNLINK kbps=64") == [
    "100 POINT_AT_EARTH roll=0",
    "150 RADIO power=on",
    "155 HEATER level=low",
    "160 SEND_IMAGES kbps=64",
    "640 RADIO power=off",
    "641 POINT_AT_SUN",
  ]
}

test "at one tick, the activity that started first goes first, and then the one listed first" {
  expect timeline_of("50 HEATER level=low\n50 CAMERA power=on\n0 DOWNLINK kbps=64")[1..4]
    == ["50 RADIO power=on", "50 HEATER level=low", "50 CAMERA power=on"]
}
