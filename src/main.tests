// These tests run the real main on a simulated machine. They cover a plain build, reading the
// inputs and the command line. The tests in scenes/ and out_folder.tests share these helpers.
import server/scenarios { CommandResult, read_file_bytes, run_command, write_file }
import ./samples
import ./scenes/camera {
  camera_dictionary, heated_week, snapshots, with_camera, with_half_built, with_heater,
}

// Command lines, and options to add to them.
pub const build = "build dictionary sequences week --out loads"
pub const check_first = "check dictionary loads/load-001.bin"
pub const check_second = "check dictionary loads/load-002.bin"
pub const check_both = "check dictionary loads/load-002.bin loads/load-001.bin"
pub const against_week = " --sequences sequences --activities week"
pub const by_contacts = " --contacts contacts"

// Starts with the example mission, and a second week that takes just one load.
pub fn with_tool(scene: fn()) {
  scenarios.run(
    main,
    autostart: false,
    files: [
      ("dictionary", samples.dictionary_text),
      ("sequences", samples.sequences_text),
      ("week", samples.week_text),
      ("contacts", samples.contacts_text),
      ("short", "7 CAMERA power=on\n9 CAMERA power=off"),
    ],
    scene,
  )
}

pub fn refused(message: Str) -> CommandResult {
  CommandResult { exit_code: 1, stderr: "satload: {message}\n" }
}

pub fn inaccessible(message: Str) -> CommandResult {
  CommandResult { exit_code: 2, stderr: "satload: {message}\n" }
}

fn misused(message: Str) -> CommandResult {
  CommandResult { exit_code: 2, stderr: "satload: {message} (see --help)\n" }
}

pub fn without_stdout(ran: CommandResult) -> CommandResult { CommandResult { ..ran, stdout: "" } }

// Returns what a check printed before its verdict.
pub fn timelines_in(checked: CommandResult) -> Text { checked.stdout.cut_text("Passed").0 }

test "builds the example" with scenarios {
  with_tool(() => {
    expect run_command(build) == CommandResult {
      stdout: """
        file          first tick  last tick  sequences  calls   bytes
        load-001.bin        3000       9541        2/2    5/6  87/128
        load-002.bin       90000      95541        2/2    4/6  83/128

        """,
    }

    expect read_file_bytes("loads/load-001.bin")?.size == 87
    expect read_file_bytes("loads/load-002.bin")?.size == 83
  })
}

test "a load's ticks run from its first call to its last command" with scenarios {
  with_heater(heated_week, () => {
    expect run_command(build) == CommandResult {
      stdout: """
        file          first tick  last tick  sequences  calls   bytes
        load-001.bin        1000       1500        1/1    4/4  53/128
        load-002.bin        2000       2050        1/1    1/4  38/128

        """,
    }
  })
}

test "an argument out of range stops the build, even in the last load" with scenarios {
  with_tool(() => {
    write_file("week", samples.week_text.replace("kbps=512", "kbps=63"))
    expect run_command(build) == refused("week:12: kbps=63 isn't allowed: expected 64..2048")
    write_file("sequences", samples.sequences_text.replace("roll=0", "roll=31"))
    expect run_command(build) == refused("sequences:13: roll=31 isn't allowed: expected -30..30")
    expect read_file_bytes("loads/load-001.bin") is none
  })
}

test "a week that's unsafe, too large or empty stops the build, and nothing is saved"
    with scenarios {
  (week, message) = each(
    (
      samples.week_text + "99000 RADIO power=on",
      "week:13: RADIO at tick 99000 leaves radio=on, and nothing restores the safe radio=off",
    ),
    (
      samples.week_text + "99000 CLOSE_SHUTTER\n".repeat(7),
      "week:13: there's no safe place to stop from tick 99000 to 99000,"
        + " and that stretch needs 7 call slots (the limit is 6)",
    ),
    ("", "week: there are no activities"),
  )

  with_tool(() => {
    write_file("week", week)
    expect run_command(build) == refused(message)
    expect read_file_bytes("loads/load-001.bin") is none
  })
}

test "a file that's missing or isn't text is named" with scenarios {
  with_tool(() => {
    expect run_command(build.replace("week", "lost"))
      == inaccessible("lost: no such file or folder")
    write_file("week", [u8(255)])
    expect run_command(build) == refused("week: it isn't UTF-8 text")
  })
}

test "a comment can't hide an activity that an editor shows on the next line" with scenarios {
  with_tool(() => {
    write_file("week", "1 CLOSE_SHUTTER\n2 CLOSE_SHUTTER # again\r9000 DOWNLINK kbps=64\n")
    expect run_command(build)
      == refused("week:2: U+000D may look like the end of a line: use LF or CR LF")
  })
}

test "both commands refuse a state that nothing sets, whether or not it's needed" with scenarios {
  (text, week, message) = each(
    (
      samples.dictionary_text.trim_suffix("  sets heater=$level\n"),
      "5 HEATER level=high",
      "dictionary:11: no command sets heater",
    ),
    (
      camera_dictionary.replace("  sets camera=$power\n", ""),
      "5 CAMERA power=on",
      "dictionary:4: no command sets camera",
    ),
  )

  with_tool(() => {
    expect run_command(build).exit_code == 0
    write_file("dictionary", text)
    write_file("week", week)
    expect run_command(each(build + "2", check_both)) == refused(message)
    expect read_file_bytes("loads2/load-001.bin") is none
  })
}

test "an option that's given twice is refused, so that no file is ignored" with scenarios {
  (command, option) = each(
    (check_both + " --activities short" + against_week, "--activities"),
    (check_both + " --sequences lost" + against_week, "--sequences"),
    (check_both + by_contacts + by_contacts, "--contacts"),
    (build + "2 --out loads3", "--out"),
    (build + "2 --until 9999 --until 99999", "--until"),
    (build + "2 --send-after 1 --send-after 2" + by_contacts, "--send-after"),
  )

  with_tool(() => {
    expect run_command(build).exit_code == 0
    expect run_command(command) == misused("{option} was given twice")
  })
}

test "an option is refused without the one that it needs" with scenarios {
  (command, message) = each(
    (check_first + " --until 2500", "--until needs --activities"),
    (build + " --send-after 5", "--send-after needs --contacts"),
    (check_first + against_week + " --send-after 5", "--send-after needs --contacts"),
  )

  with_half_built(() => { expect run_command(command) == misused(message) })
}

test "a tick that couldn't start an activity is a wrong command line" with scenarios {
  tick = each("", "-1", "-0", "+2500", "0x9C4", "2_500", "2500.0", "25e2", "9223372036854775808")
  command = each(build, check_first + against_week)
  (option, others) = each(("--until", ""), ("--send-after", by_contacts))
  with_camera(snapshots(4), "", () => {
    expect run_command(command + others + " {option}={tick}") == misused("{option} must be a tick")
  })
}
