import codec as hex_codec
import ./activities

const lamp = """
  limit sequence_slots 9
  limit call_slots 9
  limit bytes 999
  command LAMP 7
    arg power off on
    arg level 1..9
  """

const blink = "sequence BLINK level\n+0 LAMP power=on level=$level\n+5 LAMP power=off level=1"
const label = Label { build: 0xAABBCCDD, number: 2, count: 3 }

fn schedule_of(known: Dictionary, sequences_text: Str, week_text: Str) -> Schedule {
  activities.parse(week_text, known, sequences.parse(sequences_text, known)).schedule
}

fn bytes_of(hex: Str) -> List<u8> {
  hex_codec.from_hex(hex.replace(" ", "")) else panic("not hex")
}

// These bytes were worked out from FORMAT.md, with checksums from another program.
fn sample() -> List<u8> {
  concat([
    bytes_of("53415431 f54cfd47 aabbccdd 00000002 00000003"),
    bytes_of("02 80b0"),  // on, off, level 1; level 3; on, level 9
    bytes_of("01 02 00070001 05070000"),
    bytes_of("02 ac0201 0a0e"),
    bytes_of("560eb607"),
  ])
}

test "a load's bytes are as FORMAT.md says" {
  known = dictionary.parse(lamp)
  schedule = schedule_of(known, blink, "300 BLINK level=3\n310 LAMP power=on level=9")
  expect Codec(known).frame(label, encode_body(known, schedule)) == sample()
}
