// What the commands print.
import unicode
import ./dictionary { Room }
import ./load_file { Load }

// Lists the ticks that each load covers, and how much of the satellite's room it takes.
pub fn summary(limits: Room, loads: [Load]) -> Text {
  var rows: List<List<Text>> = [["file", "first tick", "last tick", "sequences", "calls", "bytes"]]
  for load in loads {
    room = load.room()
    rows.push([
      load.label.file_name(),
      "{load.schedule.first_tick()}",
      "{load.schedule.last_tick()}",
      "{room.sequence_slots}/{limits.sequence_slots}",
      "{room.call_slots}/{limits.call_slots}",
      "{room.bytes}/{limits.bytes}",
    ])
  }

  unicode.format_table(rows, [:left, :right, :right, :right, :right, :right])
}
