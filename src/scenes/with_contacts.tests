// Both commands with --contacts.
import server/scenarios { CommandResult, read_file_bytes, run_command }
import ../main {
  against_week, build, by_contacts, check_both, check_first, check_second, refused, with_tool,
}
import ./camera {
  first_timeline, heated_week, second_timeline, snapshots, three_contacts, with_camera, with_heater,
  with_two_loads,
}

test "builds the example around its contacts" with scenarios {
  with_tool(() => {
    expect run_command(build + by_contacts) == CommandResult {
      stdout: """
        file          first tick  last tick  sequences  calls   bytes  station  send from  send to  backups
        load-001.bin        3000       3800        1/2    4/6  65/128  KIRUNA        1200     1216        1
        load-002.bin        9000      95541        2/2    5/6  88/128  TROLL         7000     7043        0

        """,
    }
  })
}

test "the week is cut where a contact can carry the next load" with scenarios {
  with_camera(snapshots(4), three_contacts, () => {
    expect run_command(build + by_contacts) == CommandResult {
      stdout: """
        file          first tick  last tick  sequences  calls   bytes  station  send from  send to  backups
        load-001.bin        1000       2070        1/1    2/3  47/128  KIRUNA         100      111        1
        load-002.bin        3000       4070        1/1    2/3  47/128  TROLL         2500     2523        0

        """,
    }

    checked = run_command(check_both + against_week + by_contacts)
    expect checked.exit_code == 0 and checked.stdout.starts_with(first_timeline + second_timeline)
  })
}

test "a load stops early, where going on would leave the next too short a contact" with scenarios {
  ground = "100 200 KIRUNA 4\n2100 2200 SVALBARD 1\n3100 3141 TROLL 1\n4100 4141 TROLL 1\n"
  with_camera(snapshots(5), ground, () => {
    expect run_command(build + by_contacts) == CommandResult {
      stdout: """
        file          first tick  last tick  sequences  calls   bytes  station   send from  send to  backups
        load-001.bin        1000       2070        1/1    2/3  47/128  KIRUNA          100      111        0
        load-002.bin        3000       5070        1/1    3/3  52/128  SVALBARD       2100     2151        0

        """,
    }
  })
}

test "overlapping contacts back each other up" with scenarios {
  with_camera(snapshots(7), "974 1500 KIRUNA 2\n948 9000 RELAY 1\n3100 3100 TROLL 0x40\n", () => {
    expect run_command(build + by_contacts) == CommandResult {
      stdout: """
        file          first tick  last tick  sequences  calls   bytes  station  send from  send to  backups
        load-001.bin        1000       3070        1/1    3/3  52/128  KIRUNA         974      999        1
        load-002.bin        4000       6070        1/1    3/3  52/128  TROLL         3100     3100        1
        load-003.bin        7000       7070        1/1    1/3  42/128  RELAY         6071     6112        0

        """,
    }
  })
}

test "a week that can't be sent, or a bad contact, stops the build, and nothing is saved"
    with scenarios {
  (week, ground, message) = each(
    (
      snapshots(2) + "4000 CAMERA power=off\n3500 EXPOSE ms=30\n3000 CAMERA power=on\n",
      "100 200 KIRUNA 4\n2100 2129 TROLL 1\n2130 2159 TROLL 1\n2963 3400 SVALBARD 1\n",
      "week:5: no contact can carry the activity at tick 3000",
    ),
    (
      snapshots(1) + "500 SNAP ms=1",
      "# none",
      "week:2: no contact can carry the activity at tick 500",
    ),
    (
      snapshots(1),
      "100 200 KIRUNA 4\n\n5000 4999 TROLL 2\n",
      "contacts:3: a contact's last tick can't be before its first",
    ),
  )

  with_camera(week, ground, () => {
    expect run_command(build + by_contacts) == refused(message)
    expect read_file_bytes("loads/load-001.bin") is none
  })
}

test "a week that's refused without contacts gets the same refusal with them" with scenarios {
  fault = each("9000 CAMERA power=on", "9000 EXPOSE ms=1", "9000 SNAP ms=0", "9000 SNAP ms=1")
  with_camera(snapshots(4) + "{fault}\n".repeat(4), each("", three_contacts), () => {
    without = run_command(build)
    expect without.exit_code == 1 and run_command(build + by_contacts) == without
  })
}

test "a stretch that's too large is reported before an earlier activity that has no contact"
    with scenarios {
  with_heater("500 HEATER level=off\n{heated_week}\n1065 EXPOSE ms=2", () => {
    expect run_command(build + by_contacts) == refused(
      "week:5: there's no safe place to stop from tick 1000 to 1500,"
        + " and that stretch needs 5 call slots (the limit is 4)"
    )
  })
}

test "the check says how to send each load, after its verdicts" with scenarios {
  (options, request_verdict) =
    each(("", ""), (against_week, "The commands and ticks are exactly those requested.\n"))

  with_two_loads(three_contacts, () => {
    expect run_command(check_both + options + by_contacts) == CommandResult {
      stdout: first_timeline
        + second_timeline
        + "Passed: 2 of 2 loads checked, each within the limits and ending safe.\n"
        + request_verdict
        + "load 1: send by KIRUNA from tick 100 to 111\n"
        + "load 2: send by TROLL from tick 2500 to 2523\n",
    }
  })
}

test "the check names the first load that can't be sent, and gives no verdict" with scenarios {
  (ground, number) = each(("100 200 KIRUNA 4\n1900 2093 TROLL 2", 2), ("", 1))
  with_two_loads(ground, () => {
    expect run_command(check_both + by_contacts) == CommandResult {
      ..refused("no contact can carry load {number}"),
      stdout: first_timeline + second_timeline,
    }
  })
}

test "with contacts, part of a build passes only if it starts at load 1" with scenarios {
  with_two_loads(three_contacts, () => {
    expect run_command(check_first + by_contacts) == CommandResult {
      stdout: first_timeline
        + "Passed: 1 of 2 loads checked, each within the limits and ending safe.\n"
        + "load 1: send by KIRUNA from tick 100 to 111\n",
    }

    expect run_command(check_second + by_contacts) == CommandResult {
      ..refused("--contacts needs the loads from load 1 on"),
      stdout: second_timeline,
    }
  })
}

test "the check's other failures come before those of sending" with scenarios {
  command = check_second + each(" loads/load-002.bin", against_week, " week")
  with_two_loads("", () => {
    without = run_command(command)
    expect without.exit_code == 1 and run_command(command + by_contacts) == without
  })
}

test "a mistake in the contacts stops the check" with scenarios {
  with_two_loads("100 200 KIRUNA 0", () => {
    expect run_command(check_both + by_contacts)
      == refused("contacts:1: a rate can't be below 1 byte per tick")
  })
}
