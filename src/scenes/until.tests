// Both commands with --until.
import server/scenarios { CommandResult, read_file_bytes, run_command, write_file }
import ../main { against_week, build, by_contacts, check_first, refused, with_tool }
import ../samples
import ./camera {
  only_timeline, snapshots, three_contacts, with_camera, with_half_built, with_heater,
}

const camera_by_hand = snapshots(2) + "3000 CAMERA power=on\n4000 CAMERA power=off"

const two_snapshots_summary = """
  file          first tick  last tick  sequences  calls   bytes
  load-001.bin        1000       2070        1/1    2/3  47/128

  """

// The refusal is the same with or without contacts, and nothing is saved.
fn expect_no_build(until: Int, message: Str) {
  for options in ["", by_contacts] {
    expect run_command(build + options + " --until {until}") == refused(message)
    expect read_file_bytes("loads/load-001.bin") is none
  }
}

test "builds up to a tick, as if the week had been trimmed by hand" with scenarios {
  with_camera(snapshots(4), "", () => {
    expect run_command(build + " --until 2500") == CommandResult {
      stdout: two_snapshots_summary + "activities left out: 2, from tick 3000\n",
    }

    write_file("week", snapshots(2))
    expect run_command(build + "2") == CommandResult { stdout: two_snapshots_summary }
    expect read_file_bytes("loads/load-001.bin") == read_file_bytes("loads2/load-001.bin")
  })
}

test "a tick that leaves nothing out gives the same files as no tick" with scenarios {
  tick = each("4070", "9000", "009000", "9223372036854775807")
  with_camera(snapshots(4), "", () => {
    expect run_command(build + " --until {tick}") == CommandResult {
      stdout: """
        file          first tick  last tick  sequences  calls   bytes
        load-001.bin        1000       3070        1/1    3/3  52/128
        load-002.bin        4000       4070        1/1    1/3  42/128
        activities left out: 0

        """,
    }

    expect run_command(build + "2").exit_code == 0
    for name in ["load-001.bin", "load-002.bin"] {
      expect read_file_bytes("loads/{name}") == read_file_bytes("loads2/{name}")
    }
  })
}

test "what's left out may be too large, have unmet needs or end unsafe" with scenarios {
  (draft, count) = each(
    ("2071 SNAP ms=1\n".repeat(1000), 1002),
    ("2071 EXPOSE ms=5\n", 3),
    ("2071 CAMERA power=on\n6000 CAMERA power=on\n", 4),
  )

  week = "5000 SNAP ms=50\n2000 SNAP ms=20\n{draft}1000 SNAP ms=10\n3000 SNAP ms=30\n"
  with_camera(week, "", () => {
    expect run_command(build).exit_code == 1
    expect run_command(build + " --until 2070") == CommandResult {
      stdout: two_snapshots_summary + "activities left out: {count}, from tick 2071\n",
    }
  })
}

test "what's left out needs no contact" with scenarios {
  with_camera(snapshots(4), "100 200 KIRUNA 4\n", () => {
    expect run_command(build + " --until 3999" + by_contacts) == CommandResult {
      stdout: """
        file          first tick  last tick  sequences  calls   bytes  station  send from  send to  backups
        load-001.bin        1000       3070        1/1    3/3  52/128  KIRUNA         100      112        0
        activities left out: 1, from tick 4000

        """,
    }
  })
}

test "every input is read whole, before the tick is applied" with scenarios {
  (later, ground, message) = each(
    ("3000 SNAP ms=5001", "", "week:2: ms=5001 isn't allowed: expected 1..5000"),
    ("3000 LAUNCH", "", "week:2: LAUNCH isn't a sequence or a command"),
    ("9223372036854775807 SNAP ms=1", "", "week:2: SNAP would end after the last possible tick"),
    ("", "9000 9100 TROLL 0", "contacts:1: a rate can't be below 1 byte per tick"),
  )

  tick = each(999, 2500)
  with_camera(snapshots(1) + later, ground, () => {
    options = if ground.is_empty() { "" } else { by_contacts }
    expect run_command(build + options + " --until {tick}") == refused(message)
  })
}

test "a tick that's too early or inside an activity stops the build" with scenarios {
  (tick, message) = each(
    (999, "week: there are no activities up to tick 999"),
    (1000, "week:1: can't stop at tick 1000: this activity runs from tick 1000 to 1070"),
    (2069, "week:2: can't stop at tick 2069: this activity runs from tick 2000 to 2070"),
  )

  with_camera(camera_by_hand, three_contacts, () => expect_no_build(tick, message))
}

test "an unsafe end is blamed on the tick if something is left out, and otherwise on the week"
    with scenarios {
  (week, tick, message) = each(
    (
      samples.week_text,
      3690,
      "week:3: can't stop at tick 3690: HEATER at tick 3000 leaves heater=low,"
        + " and the safe state is heater=off",
    ),
    (
      camera_by_hand,
      3500,
      "week:3: can't stop at tick 3500: CAMERA at tick 3000 leaves camera=on,"
        + " and the safe state is camera=off",
    ),
    (
      snapshots(1) + "3000 CAMERA power=on\n3500 EXPOSE ms=30\n4000 CAMERA power=off",
      3600,
      "week:2: can't stop at tick 3600: CAMERA at tick 3000 leaves camera=on,"
        + " and the safe state is camera=off",
    ),
    (
      "3601 EXPOSE ms=1\n5 CAMERA power=on",
      3600,
      "week:2: can't stop at tick 3600: CAMERA at tick 5 leaves camera=on,"
        + " and the safe state is camera=off",
    ),
    (
      "5 CAMERA power=on",
      3600,
      "week:1: CAMERA at tick 5 leaves camera=on, and nothing restores the safe camera=off",
    ),
  )

  if week == samples.week_text {
    with_tool(() => expect_no_build(tick, message))
  } else {
    with_camera(week, three_contacts, () => expect_no_build(tick, message))
  }
}

test "an unmet need isn't blamed on the tick" with scenarios {
  with_heater("1000 SNAP ms=10\n1070 EXPOSE ms=20\n2000 WARM", () => {
    expect_no_build(1500, "week:2: EXPOSE at tick 1070 needs camera=on, but camera=off")
  })
}

test "the check says what's left out, after all of its other lines" with scenarios {
  (options, sending) =
    each(("", ""), (by_contacts, "load 1: send by KIRUNA from tick 100 to 111\n"))
  (week, left_out) = each(
    (snapshots(4), "2, from tick 3000"),
    (snapshots(2) + "2501 EXPOSE ms=1", "1, from tick 2501"),
    (snapshots(2), "0"),
  )

  with_half_built(() => {
    write_file("week", week)
    expect run_command(check_first + against_week + options + " --until 2500") == CommandResult {
      stdout: only_timeline
        + "Passed: 1 of 1 load checked, each within the limits and ending safe.\n"
        + "The commands and ticks are exactly those requested.\n"
        + sending
        + "activities left out: {left_out}\n",
    }
  })
}

test "the check fails if the loads run more or less than the week up to the tick" with scenarios {
  (options, found, wanted) = each(
    (" --until 3500", "nothing more", "CAMERA power=on at tick 3000"),
    (" --until 1999", "CAMERA power=on at tick 2000", "nothing more"),
    ("", "nothing more", "CAMERA power=on at tick 3000"),
  )

  with_half_built(() => {
    expect run_command(check_first + against_week + options) == CommandResult {
      ..refused("the loads run {found} where the activities ask for {wanted}"),
      stdout: only_timeline,
    }
  })
}

test "the check prints no timeline if the week can't be read whole, or cut" with scenarios {
  (tick, later, message) = each(
    (999, "", "week: there are no activities up to tick 999"),
    (2069, "", "week:2: can't stop at tick 2069: this activity runs from tick 2000 to 2070"),
    (3000, "", "week:3: can't stop at tick 3000: this activity runs from tick 3000 to 3070"),
    (2500, "5000 SNAP ms=0", "week:5: ms=0 isn't allowed: expected 1..5000"),
  )

  with_half_built(() => {
    write_file("week", snapshots(4) + later)
    expect run_command(check_first + against_week + " --until {tick}") == refused(message)
  })
}
