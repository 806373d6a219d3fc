import codec as hex_codec
import random
import ./activities

const lamp = """
  limit sequence_slots 9
  limit call_slots 9
  limit bytes 999
  command LAMP 7
    arg power off on
    arg level 1..9
  """

const blink = "sequence BLINK level\n+0 LAMP power=on level=$level\n+5 LAMP power=off level=1"
const label = Label { build: 0xAABBCCDD, number: 2, count: 3 }

fn schedule_of(known: Dictionary, sequences_text: Str, week_text: Str) -> Schedule {
  activities.parse(week_text, known, sequences.parse(sequences_text, known)).schedule
}

fn bytes_of(hex: Str) -> List<u8> {
  hex_codec.from_hex(hex.replace(" ", "")) else panic("not hex")
}

// These bytes were worked out from FORMAT.md, with checksums from another program.
fn sample() -> List<u8> {
  concat([
    bytes_of("53415431 f54cfd47 aabbccdd 00000002 00000003"),
    bytes_of("02 80b0"),  // on, off, level 1; level 3; on, level 9
    bytes_of("01 02 00070001 05070000"),
    bytes_of("02 ac0201 0a0e"),
    bytes_of("560eb607"),
  ])
}

test "a load's bytes are as FORMAT.md says" {
  known = dictionary.parse(lamp)
  schedule = schedule_of(known, blink, "300 BLINK level=3\n310 LAMP power=on level=9")
  expect Codec(known).frame(label, encode_body(known, schedule)) == sample()
}

fn lamp_codec() -> Codec { Codec(dictionary.parse(lamp)) }

test "a load expands with only the dictionary" {
  codec = lamp_codec()
  load = codec.decode(sample())
  expect load.label == label and load.bytes == 43
  expect load.schedule.timeline().map(event => "{event.tick} {event.show(codec.dictionary)}")
    == ["300 LAMP power=on level=3", "305 LAMP power=off level=1", "310 LAMP power=on level=9"]
}

test "any tick, opcode and range reads back the same" (
  numbers: [Int; 3],
  times: [Ticks; 2],
  opcode: u16,
) {
  [low, value, high] = numbers.sorted() else panic("there are three")
  [start, end] = times.sorted() else panic("there are two")
  known = dictionary.parse(lamp.replace("LAMP 7", "LAMP {opcode}").replace("1..9", "{low}..{high}"))

  steps = "sequence S p n\n+0 LAMP power=on level=$n\n+{end - start} LAMP power=$p level={high}"
  week = "{start} S n={value} p=off\n{end} LAMP power=on level={low}"
  codec = Codec(known)
  load = codec.decode(codec.frame(label, encode_body(known, schedule_of(known, steps, week))))
  expect load.schedule.timeline().map(event => (event.tick, event.values[0], event.values[1]))
    == [(start, 1, value), (end, 0, high), (end, 1, low)]
}

test "every flipped bit and every cut is noticed" {
  codec = lamp_codec()
  for at in 0..sample().size {
    expect codec.decode(sample()[..at]) fails Flaw { .. }
    for bit in 0..8 {
      var file = sample()
      file[at] ^= u8(1) << bit
      expect codec.decode(file) fails Flaw { .. }
    }
  }
}

test "a load is refused if the commands have changed, but not if only the limits have" {
  (from, to) = each(
    ("1..9", "2..10"),
    ("off on", "on off"),
    ("LAMP", "FAN"),
    ("LAMP 7", "LAMP 8"),
    ("level", "glow"),
  )
  expect Codec(dictionary.parse(lamp.replace(from, to))).decode(sample()) fails Flaw {
    message: "it was built for a dictionary with other commands",
  }

  expect Codec(dictionary.parse(lamp.replace("999", "43"))).decode(sample()) succeeds
}

test "a file that's one byte too large isn't unpacked" {
  expect Codec(dictionary.parse(lamp.replace("999", "42"))).decode(sample()) fails Flaw {
    message: "it needs 43 bytes (the limit is 42)",
  }
}

// The checksum is from another program.
test "the fingerprint covers every command, in order of opcode" {
  known = dictionary.parse(lamp + "\ncommand FAN 10\narg speed -3..20\ncommand REST 2")
  expect fingerprint(known) == 0x5275659d
}

test "a load's number has to be one of its build's" {
  number: u8 = each(0, 4)
  var file = copy sample()[..39]
  file[15] = number
  file.put_be32(crc.crc32(0, file))
  expect lamp_codec().decode(file) fails Flaw { message }
    and message == "it's labeled as load {number} of 3"
}

test "a build's file names sort in the order to send them, even past 999 loads" {
  names =
    List.filled_by(1001, at => Label { build: 0, number: u32(at + 1), count: 1001 }.file_name())
  expect names.is_sorted() and names[0] == "load-0001.bin" and names[1000] == "load-1001.bin"
}

test "a load can't give a parameter a value that suits only one of its uses" {
  codec = Codec(dictionary.parse(lamp + "\ncommand FAN 8\narg speed 3..20"))
  lamp_step = "00070001"
  fan_step = "000801"
  steps = each(lamp_step + fan_step, fan_step + lamp_step)

  // The bits are power=off, and then three for the parameter's distance from 3.
  nine = codec.frame(label, bytes_of("0160 01 02 {steps} 01 0001"))
  ten = codec.frame(label, bytes_of("0170 01 02 {steps} 01 0001"))
  expect codec.decode(nine).schedule.calls[0].values == [9]
  expect codec.decode(ten) fails Flaw { message: "parameter 1 is out of range: expected 3..9" }
}

// The checksum is right, as it would be from a faulty builder.
fn flaw_in_body(hex: Str) -> Text {
  codec = lamp_codec()
  _ = codec.decode(codec.frame(label, bytes_of(hex))) catch Flaw { message } { return message }
  "none"
}

test flaw_in_body {
  "0100 00 01 000e"                             => "none"
  "00 00 00"                                    => "it has no calls"
  "0148 00 01 000e"                             => "level is out of range: expected 1..9"
  "0101 00 01 000e"                             => "it has data that nothing uses"
  "020000 00 01 000e"                           => "it has data that nothing uses"
  "0100 00 01 000e 00"                          => "it has data that nothing uses"
  "00 00 01 000e"                               => "a field is cut short or too large"
  "00 00 ffffffffffffffff7f"                    => "a field is cut short or too large"
  "00 00 ffffffffffffffffff01"                  => "a number is too large"
  "00 00 01 0010"                               => "no command has opcode 8"
  "00 00 01 0001"                               => "it calls slot 0, which is empty"
  "00 01 00 01 0001"                            => "the sequence in slot 0 has no steps"
  "00 01 01 00070101 01 0001"                   => "no value suits every use of parameter 1"
  "0100 01 01 01070000 01 ffffffffffffffff7f01" => "it runs past the last possible tick"
}

test "whatever a body holds, what's accepted is in range" (changes: List<(u8, u8)>) {
  codec = lamp_codec()
  var body = copy sample()[20..39]
  for (at, byte) in changes {
    body[Int(at) % body.size] = byte
    load = codec.decode(codec.frame(label, body)) catch _ { continue }
    expect load.schedule.timeline().all(event => event.values is [0..=1, 1..=9])
  }
}

// These opcodes take one, two and three bytes in a call, and the values take 0, 3 and 64 bits.
const widths = """
  command FIXED 63
    arg n 5..5
  command NARROW 64
    arg n 0..7
  command WIDE 65535
    arg n -9223372036854775808..9223372036854775807
  """

// Sequences whose entries differ in size. Each has one parameter, and up to three constants.
fn varied_sequences(known: Dictionary, count: Size) -> List<Sequence> {
  List.filled_by(count, at => {
    command = 1 + at % 3
    steps = List.filled_by(1 + at % 4, index => {
      operand: Operand = if index == 0 { :parameter(0) } else { :constant(5) }
      Step { offset: index * at, command, operands: [operand] }
    })

    Sequence("S{at}", known.commands[command].arguments, steps)
  })
}

fn expect_exact(edit meter: Meter, start: Size, end: Size) {
  load = meter.week.portion(start, end)
  bytes = frame_bytes + encode_body(meter.dictionary, load).size
  expect meter.room(start, end) == load.room(bytes)
}

test "the meter agrees with the encoder, however its ends move" {
  known = dictionary.parse(lamp + "\n" + widths)
  library = varied_sequences(known, each(1, 5, 70, 200))
  var rng = random.new(1), calls = List<Call>(), tick = 0
  for _ in 0..400 {
    tick += 128.pow(rng.below(8)) - rng.below(2)
    target: Target = if rng.below(4) == 0 {
      :command(1 + rng.below(3))
    } else {
      :sequence(rng.below(library.size))
    }

    calls.push(Call { tick, target, values: [5] })
  }

  week = Schedule(library, calls)
  var meter = Meter(known, week)
  expect_exact(edit meter, 0, 400)
  for _ in 0..500 {
    start = rng.below(400)
    expect_exact(edit meter, start, start + 1 + rng.below(400 - start))
  }
}

test "the meter agrees with the encoder where a slot takes a third byte" {
  known = dictionary.parse(lamp + "\n" + widths)
  calls =
    List.filled_by(9000, at => Call { tick: at, target: :sequence(at * 7 % 8200), values: [5] })
  week = Schedule(varied_sequences(known, 8200), calls)
  var meter = Meter(known, week)
  for (start, end) in [(0, 8192), (0, 8193), (0, 9000), (805, 9000), (3, 8197), (4000, 4100)] {
    expect_exact(edit meter, start, end)
  }
}
