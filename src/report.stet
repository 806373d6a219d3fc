// What the commands print.
import unicode
import ./contacts { Sending }
import ./cutoff { LeftOut }
import ./dictionary { Dictionary, Room }
import ./equipment { Equipment }
import ./load_file { Load }

// Lists the ticks that each load covers, how much of the satellite's room it takes, and how it's
// sent if contacts were given.
pub fn summary(limits: Room, loads: [Load], sendings: List<Sending>?) -> Text {
  var rows: List<List<Text>> = [["file", "first tick", "last tick", "sequences", "calls", "bytes"]]
  for load in loads {
    room = load.room()
    rows.push([
      load.label.file_name(),
      "{load.schedule.first_tick()}",
      "{load.schedule.last_tick()}",
      "{room.sequence_slots}/{limits.sequence_slots}",
      "{room.call_slots}/{limits.call_slots}",
      "{room.bytes}/{limits.bytes}",
    ])
  }

  if sendings is some(plan) {
    rows[0].append(["station", "send from", "send to", "backups"])
    for at, sending in plan {
      rows[at + 1].append([sending.station, "{sending.from}", "{sending.to}", "{sending.backups}"])
    }
  }

  unicode.format_table(rows, [
    :left,
    :right,
    :right,
    :right,
    :right,
    :right,
    :left,
    :right,
    :right,
    :right,
  ])
}

// Lists a load's commands, each with the states that it changes, and then the states at its end.
pub fn timeline(dictionary: Dictionary, load: Load) -> Text {
  events = load.schedule.timeline()
  var equipment = Equipment(dictionary), rows = List<List<Text>>()
  for at, event in events {
    before = copy equipment.values
    equipment.run(dictionary, events, at)
    var changes = List<Text>()
    for state, value in equipment.values {
      if value != before[state] { changes.push(dictionary.states[state].show(value)) }
    }

    var row: List<Text> = ["  {event.tick}", event.show(dictionary)]
    if not changes.is_empty() { row.push("-> {changes.join(" ")}") }
    rows.push(row)
  }

  var text = "load {load.label.number} of {load.label.count}\n"
  text.add(unicode.format_table(rows, [:right]))
  text.add("  ends {if equipment.first_unsafe(dictionary) is none { "safe" } else { "UNSAFE" }}:")
  for state, value in equipment.values { text.add(" {dictionary.states[state].show(value)}") }
  text + "\n"
}

pub fn verdict(loads: [Load]) -> Text {
  total = Int(loads[0].label.count).with_noun("load", "loads")
  "Passed: {loads.size.with_commas()} of {total} checked, each within the limits and ending safe."
}

pub fn request_verdict() -> Text { "The commands and ticks are exactly those requested." }

// Says how to send each load, from load 1 on.
pub fn sending_verdict(sendings: [Sending]) -> Text {
  var lines = List<Text>()
  for at, sending in sendings {
    lines.push("load {at + 1}: send by {sending.station} from tick {sending.from} to {sending.to}")
  }

  lines.join("\n")
}

// Counts the activities that aren't in the loads, and gives the earliest one's tick.
pub fn left_out(later: LeftOut?) -> Text {
  rest = later else return "activities left out: 0"
  "activities left out: {rest.calls.size}, from tick {rest.calls[0].tick}"
}
