// Writes, reads and measures the binary loads that FORMAT.md describes.
import crc
import cursor { Cursor }
import leb128
import cursor/bits
import ./arguments { Argument }
import ./dictionary { Dictionary, Room }
import ./schedule { Call, Schedule, Target, commands_stay_in_range }
import ./sequences { Operand, Sequence, Step, Ticks, only_narrows }

part load_file/measuring, load_file/reading, load_file/writing

const magic = "SAT1"

// The header and the trailer, which are the same size in every load.
pub const frame_bytes = 24

// Which build a load is from, and where it comes among that build's loads.
pub data Label { build: u32, number: u32, count: u32 } where 1 <= number <= count

// A build's names are padded alike, so that they sort in the order to send them.
pub fn Label.file_name(self) -> Text { "load-{@number.zero_pad(max(3, "{@count}".size))}.bin" }

// A load that has been read, and the size of its file.
pub data Load { label: Label, schedule: Schedule, bytes: Size }

pub fn Load.room(self) -> Room { @schedule.room(@bytes) }

// Why a load can't be accepted.
pub data Flaw { message: Text }

// A dictionary, and what all of its loads need from it.
pub type Codec { pub readonly dictionary: Dictionary, fingerprint: u32, by_opcode: Map<Int, Size> }
  claim @fingerprint == fingerprint(@dictionary)
  claim every opcode, at in @by_opcode {
    at < @dictionary.commands.size and @dictionary.commands[at].opcode == opcode
  }

pub fn Codec.new(take dictionary: Dictionary) -> Codec {
  var by_opcode = Map<Int, Size>()
  for position, command in dictionary.commands { by_opcode[Int(command.opcode)] = position }
  Codec { fingerprint: fingerprint(dictionary), by_opcode, dictionary }
}

fn fingerprint(dictionary: Dictionary) -> u32 {
  var text = ""
  for command in dictionary.commands.sorted_by(each => each.opcode) {
    text.add("{command.opcode} {command.name}")
    for Argument { name, bounds, choices } in command.arguments {
      text.add(" {name}:{bounds.low}..{bounds.high}:{choices.join(",")}")
    }

    text.add("\n")
  }

  crc.crc32(0, text)
}
