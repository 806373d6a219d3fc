// These tests run the real main on a simulated machine.
import server/scenarios { CommandResult, read_file_bytes, run_command, write_file }
import ./samples
import ./scenes/camera {
  camera_dictionary, first_timeline, snapshots, three_contacts, with_camera, with_half_built,
  with_two_loads,
}

// Command lines, and options to add to them.
pub const build = "build dictionary sequences week --out loads"
pub const check_first = "check dictionary loads/load-001.bin"
pub const check_second = "check dictionary loads/load-002.bin"
pub const check_both = "check dictionary loads/load-002.bin loads/load-001.bin"
pub const against_week = " --sequences sequences --activities week"
pub const by_contacts = " --contacts contacts"

// Starts with the example mission, and a second week that takes just one load.
pub fn with_tool(scene: fn()) {
  scenarios.run(
    main,
    autostart: false,
    files: [
      ("dictionary", samples.dictionary_text),
      ("sequences", samples.sequences_text),
      ("week", samples.week_text),
      ("contacts", samples.contacts_text),
      ("short", "7 CAMERA power=on\n9 CAMERA power=off"),
    ],
    scene,
  )
}

pub fn refused(message: Str) -> CommandResult {
  CommandResult { exit_code: 1, stderr: "satload: {message}\n" }
}

pub fn inaccessible(message: Str) -> CommandResult {
  CommandResult { exit_code: 2, stderr: "satload: {message}\n" }
}

fn misused(message: Str) -> CommandResult {
  CommandResult { exit_code: 2, stderr: "satload: {message} (see --help)\n" }
}

pub fn without_stdout(ran: CommandResult) -> CommandResult { CommandResult { ..ran, stdout: "" } }

// Returns what a check printed before its verdict.
pub fn timelines_in(checked: CommandResult) -> Text { checked.stdout.cut_text("Passed").0 }

test "builds the example" with scenarios {
  with_tool(() => {
    expect run_command(build) == CommandResult {
      stdout: """
        file          first tick  last tick  sequences  calls   bytes
        load-001.bin        3000       9541        2/2    5/6  87/128
        load-002.bin       90000      95541        2/2    4/6  83/128

        """,
    }

    expect read_file_bytes("loads/load-001.bin")?.size == 87
    expect read_file_bytes("loads/load-002.bin")?.size == 83
  })
}

test "an argument out of range stops the build, even in the last load" with scenarios {
  with_tool(() => {
    write_file("week", samples.week_text.replace("kbps=512", "kbps=63"))
    expect run_command(build) == refused("week:12: kbps=63 isn't allowed: expected 64..2048")
    write_file("sequences", samples.sequences_text.replace("roll=0", "roll=31"))
    expect run_command(build) == refused("sequences:13: roll=31 isn't allowed: expected -30..30")
    expect read_file_bytes("loads/load-001.bin") is none
  })
}

test "a week that's unsafe, too large or empty stops the build, and nothing is saved"
    with scenarios {
  (week, message) = each(
    (
      samples.week_text + "99000 RADIO power=on",
      "week:13: RADIO at tick 99000 leaves radio=on, and nothing restores the safe radio=off",
    ),
    (
      samples.week_text + "99000 CLOSE_SHUTTER\n".repeat(7),
      "week:13: there's no safe place to stop from tick 99000 to 99000,"
        + " and that stretch needs 7 call slots (the limit is 6)",
    ),
    ("", "week: there are no activities"),
  )

  with_tool(() => {
    write_file("week", week)
    expect run_command(build) == refused(message)
    expect read_file_bytes("loads/load-001.bin") is none
  })
}

test "a file that's missing or isn't text is named" with scenarios {
  with_tool(() => {
    expect run_command(build.replace("week", "lost"))
      == inaccessible("lost: no such file or folder")
    write_file("week", [u8(255)])
    expect run_command(build) == refused("week: it isn't UTF-8 text")
  })
}

test "a comment can't hide an activity that an editor shows on the next line" with scenarios {
  with_tool(() => {
    write_file("week", "1 CLOSE_SHUTTER\n2 CLOSE_SHUTTER # again\r9000 DOWNLINK kbps=64\n")
    expect run_command(build)
      == refused("week:2: U+000D may look like the end of a line: use LF or CR LF")
  })
}

test "the check prints the timeline and the states" with scenarios {
  with_tool(() => {
    expect run_command(build.replace("week", "short")).exit_code == 0
    expect run_command(check_first) == CommandResult {
      stdout: """
        load 1 of 1
          7  CAMERA power=on   -> camera=on
          9  CAMERA power=off  -> camera=off
          ends safe: camera=off shutter=closed pointing=sun radio=off heater=off

        Passed: 1 of 1 load checked, each within the limits and ending safe.

        """,
    }
  })
}

test "the check compares loads, in any order, with the activities" with scenarios {
  with_tool(() => {
    expect run_command(build).exit_code == 0
    whole = run_command(check_both + against_week)
    expect whole.exit_code == 0 and whole.stdout.ends_with("exactly those requested.\n")

    expect run_command(check_first).stdout.contains("Passed: 1 of 2 loads checked")
    partial = run_command(check_first + against_week)
    expect without_stdout(partial) == refused(
      "the loads run nothing more where the activities ask for HEATER level=high at tick 90000"
    )

    expect run_command(check_both + " --activities week").exit_code == 2
    expect run_command("check dictionary").exit_code == 2
  })
}

test "loads aren't said to be as requested if the request differs, or isn't given" with scenarios {
  with_tool(() => {
    expect run_command(build).exit_code == 0
    expect not run_command(check_both).stdout.contains("requested")

    (from, to, found, wanted) = each(
      (
        "kbps=512",
        "kbps=513",
        "SEND_IMAGES kbps=512 at tick 95060",
        "SEND_IMAGES kbps=513 at tick 95060",
      ),
      ("3800 ", "3801 ", "HEATER level=off at tick 3800", "HEATER level=off at tick 3801"),
      ("95000", "# 95000", "POINT_AT_EARTH roll=0 at tick 95000", "nothing more"),
    )

    write_file("week", samples.week_text.replace(from, to))
    checked = run_command(check_both + against_week)
    expect not checked.stdout.contains("requested") and not checked.stdout.contains("Passed")
    expect without_stdout(checked)
      == refused("the loads run {found} where the activities ask for {wanted}")
  })
}

test "an unsafe load's timeline is shown, and it fails" with scenarios {
  with_tool(() => {
    expect run_command(build).exit_code == 0
    write_file("dictionary", samples.dictionary_text.replace("high safe=off", "high safe=low"))
    checked = run_command(check_both)
    expect checked.stdout.contains("ends UNSAFE") and not checked.stdout.contains("Passed")
    expect without_stdout(checked) == refused(
      "load 1: HEATER at tick 3800 leaves heater=off, and nothing restores the safe heater=low"
    )
  })
}

test "the timeline shows every state that a command changes, and those left unsafe" with scenarios {
  with_tool(() => {
    expect run_command(build.replace("week", "short")).exit_code == 0
    effect = "sets camera=$power"
    write_file("dictionary", samples.dictionary_text.replace(effect, "{effect}\nsets heater=high"))
    expect run_command(check_first).stdout == """
      load 1 of 1
        7  CAMERA power=on   -> camera=on heater=high
        9  CAMERA power=off  -> camera=off
        ends UNSAFE: camera=off shutter=closed pointing=sun radio=off heater=high


      """
  })
}

test "the check refuses a damaged load, and one from another build" with scenarios {
  with_tool(() => {
    expect run_command(build).exit_code == 0
    (from, to) = each(("ms=40", "ms=41"), ("kbps=512", "kbps=513"))  // in the first or last load
    write_file("week", samples.week_text.replace(from, to))
    expect run_command(build + "2").exit_code == 0
    mixed = run_command("check dictionary loads/load-001.bin loads2/load-002.bin")
    expect without_stdout(mixed) == refused("load 2: it's from a different build than load 1")

    whole = read_file_bytes("loads/load-001.bin") else panic("it was built")
    write_file("cut", whole[..50])
    expect run_command("check dictionary cut")
      == refused("cut: it's damaged: the checksum is wrong")
    expect run_command("check dictionary week") == refused("week: it isn't a load")
  })
}

// A load runs its steps times its calls, so a file of 64 KB can ask for 250 million commands.
test "a load that's too large is refused without being expanded" with scenarios {
  (bytes, message) = each(
    (128, "loads/load-001.bin: it needs 228 bytes (the limit is 128)"),
    (228, "load 1: it needs 50 call slots (the limit is 6)"),
  )

  with_tool(() => {
    roomy = samples.dictionary_text.replace("call_slots 6", "call_slots 50")
    write_file("dictionary", roomy.replace("bytes 128", "bytes 228"))
    write_file("sequences", "sequence S\n" + "+0 CLOSE_SHUTTER\n".repeat(50))
    write_file("week", "0 S\n".repeat(50))
    expect run_command(build).exit_code == 0

    write_file("dictionary", samples.dictionary_text.replace("bytes 128", "bytes {bytes}"))
    expect run_command(check_first) == refused(message)
  })
}

test "an option that's given twice is refused, so that no file is ignored" with scenarios {
  (command, option) = each(
    (check_both + " --activities short" + against_week, "--activities"),
    (check_both + " --sequences lost" + against_week, "--sequences"),
    (check_both + by_contacts + by_contacts, "--contacts"),
    (build + "2 --out loads3", "--out"),
    (build + "2 --until 9999 --until 99999", "--until"),
    (build + "2 --send-after 1 --send-after 2" + by_contacts, "--send-after"),
  )

  with_tool(() => {
    expect run_command(build).exit_code == 0
    expect run_command(command) == misused("{option} was given twice")
  })
}

test "an option is refused without the one that it needs" with scenarios {
  (command, message) = each(
    (check_first + " --until 2500", "--until needs --activities"),
    (build + " --send-after 5", "--send-after needs --contacts"),
    (check_first + against_week + " --send-after 5", "--send-after needs --contacts"),
  )

  with_half_built(() => { expect run_command(command) == misused(message) })
}

test "a tick that couldn't start an activity is a wrong command line" with scenarios {
  tick = each("", "-1", "-0", "+2500", "0x9C4", "2_500", "2500.0", "25e2", "9223372036854775808")
  command = each(build, check_first + against_week)
  (option, others) = each(("--until", ""), ("--send-after", by_contacts))
  with_camera(snapshots(4), "", () => {
    expect run_command(command + others + " {option}={tick}") == misused("{option} must be a tick")
  })
}

test "a dictionary that has lost its last line can't hide that the heater is on" with scenarios {
  with_tool(() => {
    expect run_command(build).exit_code == 0
    write_file("dictionary", samples.dictionary_text.trim_suffix("  sets heater=$level\n"))
    write_file("week", "5 HEATER level=high")
    expect run_command(each(build + "2", check_both))
      == refused("dictionary:11: no command sets heater")
    expect read_file_bytes("loads2/load-001.bin") is none
  })
}

test "a state that's needed but never set is refused" with scenarios {
  with_two_loads("", () => {
    write_file("dictionary", camera_dictionary.replace("  sets camera=$power\n", ""))
    write_file("week", "5 CAMERA power=on")
    expect run_command(each(build + "2", check_both))
      == refused("dictionary:4: no command sets camera")
  })
}

test "load 1 of the whole week doesn't pass as its first day" with scenarios {
  with_tool(() => {
    expect run_command(build).exit_code == 0
    timeline = timelines_in(run_command(check_first))
    expect run_command(check_first + against_week + " --until 86399") == CommandResult {
      ..refused("--activities needs all 2 loads of the build"),
      stdout: timeline,
    }
  })
}

test "part of a build that can be sent still doesn't pass as requested" with scenarios {
  with_two_loads(three_contacts, () => {
    expect run_command(check_first + against_week + by_contacts + " --until 2070")
      == CommandResult {
        ..refused("--activities needs all 2 loads of the build"),
        stdout: first_timeline,
      }
  })
}

test "only a whole build passes as requested, even if a part runs just the activities"
    with scenarios {
  from = each(0..3)
  to = each(from + 1..=3)
  with_camera(snapshots(3), "", () => {
    write_file("dictionary", camera_dictionary.replace("call_slots 3", "call_slots 1"))
    expect run_command(build).exit_code == 0
    var check_part = "check dictionary"
    for at in from..to { check_part.add(" loads/load-00{at + 1}.bin") }
    alone = run_command(check_part)
    expect alone.exit_code == 0

    // The later activities are either cut off by the tick, or aren't listed.
    (listed, options) = each((3, " --until {1000 * to + 70}"), (to, ""))
    write_file("week", snapshots(3).lines()[from..listed].join("\n"))
    checked = run_command(check_part + against_week + options)
    if to - from == 3 {
      expect checked.exit_code == 0 and checked.stdout.contains("exactly those requested")
    } else {
      expect checked == CommandResult {
        ..refused("--activities needs all 3 loads of the build"),
        stdout: timelines_in(alone),
      }
    }
  })
}

test "the check's other failures come before the need for a whole build" with scenarios {
  (number, week, options, message) = each(
    (1, snapshots(2), by_contacts, "no contact can carry load 1"),
    (
      2,
      "3000 SNAP ms=30\n4000 SNAP ms=40",
      by_contacts,
      "--contacts needs the loads from load 1 on",
    ),
    (
      1,
      snapshots(1),
      "",
      "the loads run CAMERA power=on at tick 2000 where the activities ask for nothing more",
    ),
  )

  with_two_loads("", () => {
    write_file("week", week)
    checked = run_command("check dictionary loads/load-00{number}.bin" + against_week + options)
    expect without_stdout(checked) == refused(message)
  })
}
