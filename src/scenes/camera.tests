// A smaller mission than the example, for tests to share. Its loads take 42, 47 or 52 bytes for one
// to three snapshots.
import server/scenarios { run_command, write_file }
import ../main { build, with_tool }

pub const camera_dictionary = """
  limit sequence_slots 1
  limit call_slots 3
  limit bytes 128
  state camera off on safe=off
  command CAMERA 0x20
    arg power off on
    sets camera=$power
  command EXPOSE 0x23
    arg ms 1..5000
    needs camera=on
  """

const camera_sequences = """
  sequence SNAP ms
    +0 CAMERA power=on
    +60 EXPOSE ms=$ms
    +70 CAMERA power=off
  """

pub const three_contacts = """
  # first, last, station, bytes per tick
  2500 2600 TROLL 2
  300 400 TROLL 2
  100 200 KIRUNA 4
  """

// A week with a snapshot at tick 1000, 2000 and so on. Each lasts until 70 ticks later.
pub fn snapshots(count: Size) -> Text {
  List.filled_by(count, at => "{1000 * (at + 1)} SNAP ms={10 * (at + 1)}\n").join("")
}

pub fn with_camera(week: Str, ground: Str, scene: fn()) {
  with_tool(() => {
    write_file("dictionary", camera_dictionary)
    write_file("sequences", camera_sequences)
    write_file("week", week)
    write_file("contacts", ground)
    scene()
  })
}

// Builds two loads of two snapshots each, with no regard to contacts.
pub fn with_two_loads(ground: Str, scene: fn()) {
  with_camera(snapshots(4), ground, () => {
    write_file("pairs", camera_dictionary.replace("call_slots 3", "call_slots 2"))
    expect run_command(build.replace("dictionary", "pairs")).exit_code == 0
    scene()
  })
}

// What the check prints for each of those two loads.
pub const first_timeline = """
  load 1 of 2
    1000  CAMERA power=on   -> camera=on
    1060  EXPOSE ms=10
    1070  CAMERA power=off  -> camera=off
    2000  CAMERA power=on   -> camera=on
    2060  EXPOSE ms=20
    2070  CAMERA power=off  -> camera=off
    ends safe: camera=off


  """

pub const second_timeline = """
  load 2 of 2
    3000  CAMERA power=on   -> camera=on
    3060  EXPOSE ms=30
    3070  CAMERA power=off  -> camera=off
    4000  CAMERA power=on   -> camera=on
    4060  EXPOSE ms=40
    4070  CAMERA power=off  -> camera=off
    ends safe: camera=off


  """

// Builds one load, with the first two of four snapshots.
pub fn with_half_built(scene: fn()) {
  with_camera(snapshots(4), three_contacts, () => {
    expect run_command(build + " --until 2500").exit_code == 0
    scene()
  })
}

// What the check prints for that load.
pub const only_timeline = first_timeline.replace("1 of 2", "1 of 1")

pub const heater_dictionary = camera_dictionary.replace("call_slots 3", "call_slots 4") + """

  state heater off low safe=off
  command HEATER 0x40
    arg level off low
    sets heater=$level
  """

// Three commands share tick 1060, and WARM's first command comes after its call.
pub const heated_week = """
  2000 WARM
  1060 HEATER level=low
  1060 EXPOSE ms=1
  1000 SNAP ms=5000
  1500 HEATER level=off
  """

// Adds a heater and a fourth call slot. The only contact comes after all of `heated_week`.
pub fn with_heater(week: Str, scene: fn()) {
  warm = "sequence WARM\n+5 HEATER level=low\n+50 HEATER level=off"
  with_camera(week, "9000 9100 TROLL 2", () => {
    write_file("dictionary", heater_dictionary)
    write_file("sequences", "{camera_sequences}\n{warm}")
    scene()
  })
}
