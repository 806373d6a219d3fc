part of load_file

// What part of a load adds to its tables and to its packed arguments.
type Cost { bytes: Int, bits: Int }

// Measures loads without encoding them, so it has to agree with `encode_body` to the byte. It keeps
// a running total for the calls in `start..end`.
pub type Meter {
  dictionary: read Dictionary,
  week: read Schedule,
  entries: List<Cost?>,    // each sequence's entry in the table, once it has been needed
  call_counts: List<Int>,  // how many of the calls run each sequence
  slots: List<Size> = [],  // the sequences that they run, in the table's order
  total: Cost = Cost { bytes: 0, bits: 0 },
  start: Size = 0,
  end: Size = 0,
}

pub fn Meter.new(dictionary: Dictionary, week: Schedule) -> Meter {
  entries: List<Cost?> = List.filled(week.sequences.size, none)
  Meter { dictionary, week, entries, call_counts: List.filled(week.sequences.size, 0) }
}

fn entry_cost(dictionary: Dictionary, sequence: Sequence) -> Cost {
  var writer = Writer { dictionary, packed: bits.Writer(), tables: [] }
  writer.sequence(sequence)
  padding = writer.packed.pending.round_up(8) - writer.packed.pending
  writer.packed.align()
  Cost { bytes: writer.tables.size, bits: 8 * writer.packed.bytes().size - padding }
}

fn varint_size(number: Int) -> Int { max(u64(number).bit_width(), 1).ceil_div(7) }

// Returns the room that a load of the calls in `start..end` takes. The work depends on how far
// the two ends have moved since the last call, and not on the size of the load.
pub fn Meter.room(edit self, start: Size, end: Size) -> Room {
  require start < end

  for position in @end..end { @count_call(position, 1) }
  for position in start..@start { @count_call(position, 1) }
  for position in end..@end { @count_call(position, -1) }
  for position in @start..start { @count_call(position, -1) }
  @start = start
  @end = end

  packed = @total.bits.ceil_div(8)
  counts = varint_size(packed) + varint_size(@slots.size) + varint_size(end - start)

  // A load's first call is timed from tick 0.
  tables = @total.bytes - varint_size(@delay(start)) + varint_size(@week.calls[start].tick)
  Room {
    sequence_slots: @slots.size,
    call_slots: end - start,
    bytes: frame_bytes + counts + packed + tables,
  }
}

// The ticks since the call before it in the week.
fn Meter.delay(self, position: Size) -> Int {
  @week.calls[position].tick - if position > 0 { @week.calls[position - 1].tick } else { 0 }
}

// `sign` is 1 to add to the load, and -1 to take from it.
fn Meter.count_call(edit self, position: Size, sign: Int) {
  target = @week.calls[position].target
  code = match target {
    :command(command) => 2 * Int(@dictionary.commands[command].opcode)
    :sequence(sequence) => 2 * @count_sequence(sequence, sign) + 1
  }

  width = target.parameters(@dictionary, @week.sequences).sum(each => each.bounds.width())
  @total.bits += sign * width
  @total.bytes += sign * (varint_size(@delay(position)) + varint_size(code))
}

// Counts a call of the sequence, and returns its slot.
fn Meter.count_sequence(edit self, sequence: Size, sign: Int) -> Size {
  slot = @slots.partition_point(other => other < sequence)
  if @call_counts[sequence] == 0 {
    @slots.insert(slot, sequence)
    @count_entry(slot, 1)
  }

  @call_counts[sequence] += sign
  if @call_counts[sequence] == 0 {
    @count_entry(slot, -1)
    _ = @slots.remove(slot)
  }

  slot
}

fn Meter.count_entry(edit self, slot: Size, sign: Int) {
  sequence = @slots[slot]
  entry = @entries[sequence] else entry_cost(@dictionary, @week.sequences[sequence])
  @entries[sequence] = entry
  @total.bits += sign * entry.bits
  @total.bytes += sign * entry.bytes

  // The entry pushes later ones up a slot. Calls take a byte more from slots 64, 8,192 and so on.
  var wider = 64
  while wider < @slots.size {
    if slot < wider { @total.bytes += sign * @call_counts[@slots[wider]] }
    wider *= 128
  }
}
