part of load_file

// Reads a load, trusting nothing in it.
pub fn Codec.decode(self, file: [u8]) -> Load {
  claim if succeeds { result.bytes == file.size }
  claim if succeeds {
    file.be32(file.size - 4) == crc.crc32(0, file[..file.size - 4])
  }

  claim if succeeds {
    file.starts_with("SAT1") and file.be32(4) == fingerprint(@dictionary)
  }

  claim if succeeds { result.schedule.is_in_range(@dictionary) }
  claim if succeeds {
    every event in result.schedule.timeline() { event.is_in_range(@dictionary) }
  }

  // Values can take no bits, so even unpacking a file can cost the square of its size.
  claim before Codec.decode_contents(_, _) { file.size <= @dictionary.limits.bytes }

  if not file.starts_with(magic) or file.size < frame_bytes { fail flaw("it isn't a load") }
  end = file.size - 4
  if file.be32(end) != crc.crc32(0, file[..end]) {
    fail flaw("it's damaged: the checksum is wrong")
  }

  room = Room { sequence_slots: 0, call_slots: 0, bytes: file.size }
  if not room.fits(@dictionary.limits) { fail flaw("it needs {room.excess(@dictionary.limits)}") }

  (label, schedule) = @decode_contents(file[magic.size..end]) catch cursor.Error(_) {
    fail flaw("a field is cut short or too large")
  }

  proof commands_stay_in_range(@dictionary, schedule)
  Load { label, schedule, bytes: file.size }
}

fn flaw(message: Str) -> Flaw { Flaw { message } }

fn Codec.decode_contents(self, contents: [u8]) -> (Label, Schedule) {
  var input = cursor.new(contents)
  if input.be32() != @fingerprint {
    fail flaw("it was built for a dictionary with other commands")
  }

  build = input.be32()
  number = input.be32()
  count = input.be32()
  if not 1 <= number <= count { fail flaw("it's labeled as load {number} of {count}") }

  packed = bits.reader(input.length_prefixed())
  var reader = Reader { codec: self, packed, tables: input }
  (Label { build, number, count }, reader.schedule())
}

type Reader { codec: read Codec, packed: bits.Reader, tables: Cursor }

fn Reader.schedule(edit self) -> Schedule {
  claim if succeeds { result.is_in_range(@codec.dictionary) }

  var slots = List<Sequence>(), calls = List<Call>()
  for slot in 0..@number() { slots.push(@sequence("slot {slot}")) }
  for _ in 0..@number() { calls.push(@call(slots, calls.last()?.tick else 0)) }
  if calls.is_empty() { fail flaw("it has no calls") }
  if not @tables.is_at_end() or @packed.align() != 0 or @packed.remaining() > 0 {
    fail flaw("it has data that nothing uses")
  }

  Schedule(slots, calls)
}

fn Reader.sequence(edit self, name: Str) -> Sequence {
  claim if succeeds { result.is_in_range(@codec.dictionary) }

  var parameters = List<Argument>(), steps = List<Step>()
  for _ in 0..@number() {
    steps.push(@step(steps.last()?.offset else 0, edit parameters))
  }

  if steps.is_empty() { fail flaw("the sequence in {name} has no steps") }
  Sequence(name, parameters, steps)
}

fn Reader.step(edit self, previous: Ticks, edit parameters: List<Argument>) -> Step {
  claim if succeeds { result.offset >= previous }
  claim if succeeds {
    result.is_in_range(@codec.dictionary, parameters) and only_narrows(parameters, old parameters)
  }

  offset = later(previous, @number())
  opcode = @number()
  command = @command(opcode)
  expected = @codec.dictionary.commands[command].arguments
  var operands = List<Operand>()
  for index, argument in expected {
    invariant operands.size == index
      and every i in 0..index { operands[i].suits(expected[i], parameters) }

    operands.push(@operand(argument, edit parameters))
  }

  Step { offset, command, operands }
}

fn Reader.operand(edit self, argument: Argument, edit parameters: List<Argument>) -> Operand {
  claim if succeeds {
    result.suits(argument, parameters) and only_narrows(parameters, old parameters)
  }

  tag = @number()
  if tag == 0 { return :constant(@value(argument)) }
  position = sequences.use_parameter(edit parameters, "parameter {tag}", argument)
    else fail flaw("no value suits every use of parameter {tag}")
  :parameter(position)
}

fn Reader.call(edit self, slots: [Sequence], previous: Ticks) -> Call {
  claim if succeeds {
    result.tick >= previous and result.is_in_range(@codec.dictionary, slots)
  }

  tick = later(previous, @number())
  code = @number()
  target: Target = if code % 2 == 0 {
    :command(@command(code / 2))
  } else {
    if code / 2 >= slots.size { fail flaw("it calls slot {code / 2}, which is empty") }
    :sequence(code / 2)
  }

  _ = later(tick, target.duration(slots))  // The last step needs a tick too.
  var values = List<Int>()
  for parameter in target.parameters(@codec.dictionary, slots) { values.push(@value(parameter)) }
  Call { tick, target, values }
}

fn later(tick: Ticks, delay: Ticks) -> Ticks {
  tick.checked_add(delay) else fail flaw("it runs past the last possible tick")
}

fn Reader.command(self, opcode: Int) -> Size {
  @codec.by_opcode.get(opcode) else fail flaw("no command has opcode {opcode}")
}

fn Reader.number(edit self) -> Int {
  Int.of(@tables.varint()) else fail flaw("a number is too large")
}

fn Reader.value(edit self, argument: Argument) -> Int {
  claim if succeeds { argument.allows(result) }

  var packed: u64 = 0
  for _ in 0..argument.bounds.width() { packed = 2 * packed + u64(@packed.unsigned(1)) }
  argument.bounds.unpack(packed)
    else fail flaw("{argument.name} is out of range: expected {argument.allowed()}")
}
