part of load_file

// Returns a whole load: the header, a body from `encode_body`, and the trailer.
pub fn Codec.frame(self, label: Label, body: [u8]) -> List<u8> {
  claim result.size == frame_bytes + body.size

  var file = copy magic.bytes
  file.put_be32(@fingerprint)
  file.put_be32(label.build)
  file.put_be32(label.number)
  file.put_be32(label.count)
  file.extend(body)
  file.put_be32(crc.crc32(0, file))
  file
}

// Returns the packed arguments, the sequence table and the timed calls. `Meter` works out
// their size by itself, so change the two together.
pub fn encode_body(dictionary: Dictionary, schedule: Schedule) -> List<u8> {
  var writer = Writer { dictionary, packed: bits.Writer(), tables: [] }
  writer.number(schedule.sequences.size)
  for sequence in schedule.sequences { writer.sequence(sequence) }
  writer.calls(schedule)
  writer.packed.align()

  var body = List<u8>()
  cursor.put_length_prefixed(edit body, writer.packed.bytes())
  body.extend(writer.tables)
  body
}

type Writer { dictionary: read Dictionary, packed: bits.Writer, tables: List<u8> }

fn Writer.number(edit self, number: Int) { leb128.put(edit @tables, u64(number)) }

fn Writer.value(edit self, argument: Argument, value: Int) {
  packed = argument.bounds.pack(value)
  for bit in reverse 0..argument.bounds.width() { @packed.put(Int((packed >> bit) & 1), 1) }
}

fn Writer.sequence(edit self, sequence: Sequence) {
  @number(sequence.steps.size)
  var previous = 0
  for step in sequence.steps {
    command = @dictionary.commands[step.command]
    @number(step.offset - previous)
    previous = step.offset
    @number(command.opcode)
    for index, operand in step.operands {
      match operand {
        :constant(value) => {
          @number(0)
          @value(command.arguments[index], value)
        }
        :parameter(parameter) => @number(parameter + 1)
      }
    }
  }
}

fn Writer.calls(edit self, schedule: Schedule) {
  @number(schedule.calls.size)
  var previous = 0
  for call in schedule.calls {
    @number(call.tick - previous)
    previous = call.tick
    match call.target {
      :command(command) => @number(2 * Int(@dictionary.commands[command].opcode))
      :sequence(slot) => @number(2 * slot + 1)
    }

    for index, parameter in call.target.parameters(@dictionary, schedule.sequences) {
      @value(parameter, call.values[index])
    }
  }
}
