// The check command, by itself and with --activities.
import server/scenarios { CommandResult, read_file_bytes, run_command, write_file }
import ../main {
  against_week, build, by_contacts, check_both, check_first, check_second, refused, timelines_in,
  with_tool, without_stdout,
}
import ../samples
import ./camera {
  camera_dictionary, first_timeline, heated_week, heater_dictionary, snapshots, three_contacts,
  with_camera, with_heater, with_two_loads,
}

const snapshot_timeline = """
  load 1 of 2
    1000  CAMERA power=on   -> camera=on
    1060  EXPOSE ms=5000
    1060  HEATER level=low  -> heater=low
    1060  EXPOSE ms=1
    1070  CAMERA power=off  -> camera=off
    1500  HEATER level=off  -> heater=off
    ends safe: camera=off heater=off


  """

const warming_timeline = """
  load 2 of 2
    2005  HEATER level=low  -> heater=low
    2050  HEATER level=off  -> heater=off
    ends safe: camera=off heater=off


  """

// Builds the two loads whose timelines are above.
fn with_heated_loads(scene: fn()) {
  with_heater(heated_week, () => {
    expect run_command(build).exit_code == 0
    scene()
  })
}

test "the check prints the timeline and the states" with scenarios {
  with_tool(() => {
    expect run_command(build.replace("week", "short")).exit_code == 0
    expect run_command(check_first) == CommandResult {
      stdout: """
        load 1 of 1
          7  CAMERA power=on   -> camera=on
          9  CAMERA power=off  -> camera=off
          ends safe: camera=off shutter=closed pointing=sun radio=off heater=off

        Passed: 1 of 1 load checked, each within the limits and ending safe.

        """,
    }
  })
}

test "commands at one tick are shown in the order that their activities start" with scenarios {
  with_heated_loads(() => {
    expect run_command(check_both) == CommandResult {
      stdout: snapshot_timeline
        + warming_timeline
        + "Passed: 2 of 2 loads checked, each within the limits and ending safe.\n",
    }
  })
}

test "a later load is judged by itself, from the safe state of the dictionary that's given"
    with scenarios {
  with_heated_loads(() => {
    expect run_command(check_second) == CommandResult {
      stdout: warming_timeline
        + "Passed: 1 of 2 loads checked, each within the limits and ending safe.\n",
    }

    write_file("dictionary", heater_dictionary.replace("low safe=off", "low safe=low"))
    expect run_command(check_second) == CommandResult {
      ..refused(
        "load 2: HEATER at tick 2050 leaves heater=off, and nothing restores the safe heater=low"
      ),
      stdout: """
        load 2 of 2
          2005  HEATER level=low
          2050  HEATER level=off  -> heater=off
          ends UNSAFE: camera=off heater=off


        """,
    }
  })
}

test "an unsafe load's timeline is shown, and it fails" with scenarios {
  with_tool(() => {
    expect run_command(build).exit_code == 0
    write_file("dictionary", samples.dictionary_text.replace("high safe=off", "high safe=low"))
    checked = run_command(check_both)
    expect checked.stdout.contains("ends UNSAFE") and not checked.stdout.contains("Passed")
    expect without_stdout(checked) == refused(
      "load 1: HEATER at tick 3800 leaves heater=off, and nothing restores the safe heater=low"
    )
  })
}

test "the timeline shows every state that a command changes, and those left unsafe" with scenarios {
  with_tool(() => {
    expect run_command(build.replace("week", "short")).exit_code == 0
    effect = "sets camera=$power"
    write_file("dictionary", samples.dictionary_text.replace(effect, "{effect}\nsets heater=high"))
    expect run_command(check_first).stdout == """
      load 1 of 1
        7  CAMERA power=on   -> camera=on heater=high
        9  CAMERA power=off  -> camera=off
        ends UNSAFE: camera=off shutter=closed pointing=sun radio=off heater=high


      """
  })
}

test "the check refuses a damaged load, and one from another build" with scenarios {
  with_tool(() => {
    expect run_command(build).exit_code == 0
    (from, to) = each(("ms=40", "ms=41"), ("kbps=512", "kbps=513"))  // in the first or last load
    write_file("week", samples.week_text.replace(from, to))
    expect run_command(build + "2").exit_code == 0
    mixed = run_command("check dictionary loads/load-001.bin loads2/load-002.bin")
    expect without_stdout(mixed) == refused("load 2: it's from a different build than load 1")

    whole = read_file_bytes("loads/load-001.bin") else panic("it was built")
    write_file("cut", whole[..50])
    expect run_command("check dictionary cut")
      == refused("cut: it's damaged: the checksum is wrong")
    expect run_command("check dictionary week") == refused("week: it isn't a load")
  })
}

// A load runs its steps times its calls, so a file of 64 KB can ask for 250 million commands.
test "a load that's too large is refused without being expanded" with scenarios {
  (bytes, message) = each(
    (128, "loads/load-001.bin: it needs 228 bytes (the limit is 128)"),
    (228, "load 1: it needs 50 call slots (the limit is 6)"),
  )

  with_tool(() => {
    roomy = samples.dictionary_text.replace("call_slots 6", "call_slots 50")
    write_file("dictionary", roomy.replace("bytes 128", "bytes 228"))
    write_file("sequences", "sequence S\n" + "+0 CLOSE_SHUTTER\n".repeat(50))
    write_file("week", "0 S\n".repeat(50))
    expect run_command(build).exit_code == 0

    write_file("dictionary", samples.dictionary_text.replace("bytes 128", "bytes {bytes}"))
    expect run_command(check_first) == refused(message)
  })
}

test "the check compares loads, in any order, with the activities" with scenarios {
  with_tool(() => {
    expect run_command(build).exit_code == 0
    whole = run_command(check_both + against_week)
    expect whole.exit_code == 0 and whole.stdout.ends_with("exactly those requested.\n")

    expect run_command(check_first).stdout.contains("Passed: 1 of 2 loads checked")
    partial = run_command(check_first + against_week)
    expect without_stdout(partial) == refused(
      "the loads run nothing more where the activities ask for HEATER level=high at tick 90000"
    )

    expect run_command(check_both + " --activities week").exit_code == 2
    expect run_command("check dictionary").exit_code == 2
  })
}

test "loads aren't said to be as requested if the request differs, or isn't given" with scenarios {
  with_tool(() => {
    expect run_command(build).exit_code == 0
    expect not run_command(check_both).stdout.contains("requested")

    (from, to, found, wanted) = each(
      (
        "kbps=512",
        "kbps=513",
        "SEND_IMAGES kbps=512 at tick 95060",
        "SEND_IMAGES kbps=513 at tick 95060",
      ),
      ("3800 ", "3801 ", "HEATER level=off at tick 3800", "HEATER level=off at tick 3801"),
      ("95000", "# 95000", "POINT_AT_EARTH roll=0 at tick 95000", "nothing more"),
    )

    write_file("week", samples.week_text.replace(from, to))
    checked = run_command(check_both + against_week)
    expect not checked.stdout.contains("requested") and not checked.stdout.contains("Passed")
    expect without_stdout(checked)
      == refused("the loads run {found} where the activities ask for {wanted}")
  })
}

test "only a whole build passes as requested, even if a part runs just the activities"
    with scenarios {
  from = each(0..3)
  to = each(from + 1..=3)
  with_camera(snapshots(3), "", () => {
    write_file("dictionary", camera_dictionary.replace("call_slots 3", "call_slots 1"))
    expect run_command(build).exit_code == 0
    var check_part = "check dictionary"
    for at in from..to { check_part.add(" loads/load-00{at + 1}.bin") }
    alone = run_command(check_part)
    expect alone.exit_code == 0

    // The later activities are either cut off by the tick, or aren't listed.
    (listed, options) = each((3, " --until {1000 * to + 70}"), (to, ""))
    write_file("week", snapshots(3).lines()[from..listed].join("\n"))
    checked = run_command(check_part + against_week + options)
    if to - from == 3 {
      expect checked.exit_code == 0 and checked.stdout.contains("exactly those requested")
    } else {
      expect checked == CommandResult {
        ..refused("--activities needs all 3 loads of the build"),
        stdout: timelines_in(alone),
      }
    }
  })
}

test "load 1 of a whole week doesn't pass as the week's start, even if it can be sent"
    with scenarios {
  partial = refused("--activities needs all 2 loads of the build")
  with_tool(() => {
    expect run_command(build).exit_code == 0
    expect run_command(check_first + against_week + " --until 86399")
      == CommandResult { ..partial, stdout: timelines_in(run_command(check_first)) }
  })

  with_two_loads(three_contacts, () => {
    expect run_command(check_first + against_week + by_contacts + " --until 2070")
      == CommandResult { ..partial, stdout: first_timeline }
  })
}

test "the check's other failures come before the need for a whole build" with scenarios {
  (number, week, options, message) = each(
    (1, snapshots(2), by_contacts, "no contact can carry load 1"),
    (
      2,
      "3000 SNAP ms=30\n4000 SNAP ms=40",
      by_contacts,
      "--contacts needs the loads from load 1 on",
    ),
    (
      1,
      snapshots(1),
      "",
      "the loads run CAMERA power=on at tick 2000 where the activities ask for nothing more",
    ),
  )

  with_two_loads("", () => {
    write_file("week", week)
    checked = run_command("check dictionary loads/load-00{number}.bin" + against_week + options)
    expect without_stdout(checked) == refused(message)
  })
}

test "a start of the week that can't be sent is refused for that, and not for being a part"
    with scenarios {
  with_heated_loads(() => {
    expect run_command(check_first + against_week + " --until 1500" + by_contacts)
      == CommandResult { ..refused("no contact can carry load 1"), stdout: snapshot_timeline }
  })
}
