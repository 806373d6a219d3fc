// Both commands with --send-after.
import server/scenarios { CommandResult, read_file_bytes, run_command, write_file }
import ../main {
  against_week, build, by_contacts, check_both, check_first, refused, timelines_in, with_tool,
  without_stdout,
}
import ../samples
import ./camera { with_camera }

const later_snapshots = "3000 SNAP ms=30\n4000 SNAP ms=40\n5000 SNAP ms=50\n6000 SNAP ms=60\n"
const later_contacts = """
  100 200 KIRUNA 4
  2060 2120 SVALBARD 1
  2000 2070 RELAY 100
  4100 4200 TROLL 4
  5100 5200 KIRUNA 4
  """

test "a follow-on build isn't sent until the earlier one has run" with scenarios {
  after_early = by_contacts + " --send-after 9541"
  with_tool(() => {
    // The week's first day runs until tick 9541, and its contacts all end before that.
    write_file("week", samples.week_text.lines().last_items(4).join("\n"))
    expect run_command(build + after_early)
      == refused("week:1: no contact can carry the activity at tick 90000")
    expect read_file_bytes("loads/load-001.bin") is none

    // Without the option, nothing is known of the first day.
    expect run_command(build + by_contacts).stdout
      .ends_with("KIRUNA        1200     1220        3\n")
    expect without_stdout(run_command(check_first + after_early))
      == refused("no contact can carry load 1")

    write_file("contacts", samples.contacts_text + "9000 9600 TROLL 2")
    expect run_command(build + "2" + after_early).stdout
      .ends_with("TROLL         9542     9583        0\n")
    expect run_command(check_first + after_early).stdout
      .ends_with("load 1: send by TROLL from tick 9542 to 9583\n")
  })
}

test "the split, the backups and the check follow from the tick to send after" with scenarios {
  with_camera(later_snapshots, later_contacts, () => {
    expect run_command(build + by_contacts + " --send-after 2070") == CommandResult {
      stdout: """
        file          first tick  last tick  sequences  calls   bytes  station   send from  send to  backups
        load-001.bin        3000       4070        1/1    2/3  47/128  SVALBARD       2071     2117        0
        load-002.bin        5000       6070        1/1    2/3  47/128  TROLL          4100     4111        0

        """,
    }

    timelines = timelines_in(run_command(check_both))
    expect run_command(check_both + against_week + by_contacts + " --send-after 2070")
      == CommandResult {
        stdout: timelines
          + "Passed: 2 of 2 loads checked, each within the limits and ending safe.\n"
          + "The commands and ticks are exactly those requested.\n"
          + "load 1: send by SVALBARD from tick 2071 to 2117\n"
          + "load 2: send by TROLL from tick 4100 to 4111\n",
      }

    expect run_command(check_both + by_contacts + " --send-after 2074")
      == CommandResult { ..refused("no contact can carry load 1"), stdout: timelines }
  })
}

test "nothing can be sent after a tick that leaves no time before the first activity"
    with scenarios {
  options = by_contacts + " --send-after {each(2999, 3000, 5000, Int.max_value())}"
  with_camera(later_snapshots, "0 {Int.max_value()} RELAY 1000", () => {
    expect run_command(build + options)
      == refused("week:1: no contact can carry the activity at tick 3000")
    expect run_command(build + by_contacts + " --send-after 2998").exit_code == 0
    expect without_stdout(run_command(check_both + options))
      == refused("no contact can carry load 1")
  })
}
