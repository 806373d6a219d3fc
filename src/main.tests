// These tests run the real main on a simulated machine.
import server/scenarios {
  CommandResult, check_all_or_nothing, check_concurrent, read_file_bytes, run_command, write_file,
}
import ./samples

const build = "build dictionary sequences week --out loads"

fn with_tool(scene: fn()) {
  scenarios.run(
    main,
    autostart: false,
    files: [
      ("dictionary", samples.dictionary_text),
      ("sequences", samples.sequences_text),
      ("week", samples.week_text),
      ("short", "7 CAMERA power=on\n9 CAMERA power=off"),
    ],
    scene,
  )
}

fn refused(message: Str) -> CommandResult {
  CommandResult { exit_code: 1, stderr: "satload: {message}\n" }
}

test "builds the example" with scenarios {
  with_tool(() => {
    expect run_command(build) == CommandResult {
      stdout: """
        file          first tick  last tick  sequences  calls   bytes
        load-001.bin        3000       9541        2/2    5/6  87/128
        load-002.bin       90000      95541        2/2    4/6  83/128

        """,
    }

    expect read_file_bytes("loads/load-001.bin")?.size == 87
    expect read_file_bytes("loads/load-002.bin")?.size == 83
  })
}

test "an argument out of range stops the build, even in the last load" with scenarios {
  with_tool(() => {
    write_file("week", samples.week_text.replace("kbps=512", "kbps=63"))
    expect run_command(build) == refused("week:12: kbps=63 isn't allowed: expected 64..2048")
    write_file("sequences", samples.sequences_text.replace("roll=0", "roll=31"))
    expect run_command(build) == refused("sequences:13: roll=31 isn't allowed: expected -30..30")
    expect read_file_bytes("loads/load-001.bin") is none
  })
}

test "a file that's missing or isn't text is named" with scenarios {
  with_tool(() => {
    expect run_command(build.replace("week", "lost"))
      == CommandResult { exit_code: 2, stderr: "satload: lost: no such file or folder\n" }
    write_file("week", [u8(255)])
    expect run_command(build) == refused("week: it isn't UTF-8 text")
  })
}

test "older loads are never replaced" with scenarios {
  with_tool(() => {
    expect run_command(build).exit_code == 0
    before = read_file_bytes("loads/load-001.bin")
    expect run_command(build.replace("week", "short")) == CommandResult {
      exit_code: 2,
      stderr: "satload: loads: can't save the loads: it already exists\n",
    }

    expect read_file_bytes("loads/load-001.bin") == before
  })
}

test "whatever fails, there are all of the loads or none" with scenarios {
  with_tool(() => check_all_or_nothing(build))
}

test "two builds at once don't mix their loads" with scenarios {
  with_tool(() => check_concurrent(build, build.replace("week", "short"), busy: ["busy"]))
}
