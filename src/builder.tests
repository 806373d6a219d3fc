import random
import ./activities
import ./dictionary { Room }
import ./samples { kestrel, week_of }
import ./sequences

test "a week that ends unsafe is refused at the line that's to blame" {
  expect build(Codec(kestrel()), week_of("9 CLOSE_SHUTTER\n5 RADIO power=on")) fails Mistake {
    line: 2,
    message: "RADIO at tick 5 leaves radio=on, and nothing restores the safe radio=off",
  }
}

test "a stretch that's too long for one load is refused, and not split" {
  text = "0 CLOSE_SHUTTER\n1 RADIO power=on\n9 RADIO power=off\n" + "5 CLOSE_SHUTTER\n".repeat(5)
  expect build(Codec(kestrel()), week_of(text)) fails Mistake { line: 2, message }
    and message
      == "there's no safe place to stop from tick 1 to 9,"
        + " and that stretch needs 7 call slots (the limit is 6)"
}

// The rest compares the builder with a slow model of a small mission, written from SPEC.md and
// FORMAT.md.
const commands = """
  state lamp off on safe=off
  command LAMP 1
    arg power off on
    sets lamp=$power
  command MARK 2
    arg n 0..255
  """

const library = """
  sequence FLASH n
    +0 LAMP power=on
    +20 MARK n=$n
    +20 LAMP power=off
  sequence ECHO n
    +20 MARK n=$n
    +60 MARK n=$n
  """

table Kind | words: Str       | bits: Int | table_bytes: Int | table_bits: Int {
  on       | "LAMP power=on"  | 1         | 0                | 0
  off      | "LAMP power=off" | 1         | 0                | 0
  mark     | "MARK n=?"       | 8         | 0                | 0
  flash    | "FLASH n=?"      | 8         | 10               | 2
  echo     | "ECHO n=?"       | 8         | 7                | 0
}

// Activities start on multiples of 20 ticks, so that they often tie and overlap.
type Beat = Int where 0 <= it <= 20
type Activity { beat: Beat, kind: Kind, n: u8 }
type Run { tick: Int, command: Int, value: Int }

fn Activity.tick(self) -> Int { 20 * @beat }

fn Activity.runs(self) -> List<Run> {
  n = Int(@n)
  steps: List<(Int, Int, Int)> = match @kind {
    :on => [(0, 0, 1)]
    :off => [(0, 0, 0)]
    :mark => [(0, 1, n)]
    :flash => [(0, 0, 1), (20, 1, n), (20, 0, 0)]
    :echo => [(20, 1, n), (60, 1, n)]
  }

  steps.map(((offset, command, value)) => Run { tick: @tick() + offset, command, value })
}

fn model_runs(week: [Activity]) -> List<Run> {
  week.flat_map(activity => activity.runs()).sorted_by(run => run.tick)
}

fn model_may_stop(week: [Activity], at: Int) -> Bool {
  runs = model_runs(week[..at])
  is_lamp_on = runs.last_where(run => run.command == 0)?.value == 1
  not is_lamp_on and (at == week.size or runs.all(run => run.tick < week[at].tick()))
}

fn model_fits(load: [Activity], limits: Room) -> Bool {
  slots = Kind.all.filter(kind => kind.table_bytes > 0 and load.any(each => each.kind == kind))
  bits = slots.sum(kind => kind.table_bits) + load.sum(activity => activity.kind.bits)
  var bytes = 24 + 3 + bits.ceil_div(8) + slots.sum(kind => kind.table_bytes), previous = 0
  for activity in load {
    bytes += if activity.tick() - previous < 128 { 2 } else { 3 }
    previous = activity.tick()
  }

  slots.size <= limits.sequence_slots and load.size <= limits.call_slots and bytes <= limits.bytes
}

// Tries every way to split the week.
fn model_fewest_loads(week: [Activity], limits: Room) -> Int? {
  var fewest: List<Int?> = [0]
  for end in 1..=week.size {
    var counts = List<Int>()
    for start in 0..end {
      if fewest[start] is some(count) and model_fits(week[start..end], limits) {
        counts.push(count + 1)
      }
    }

    fewest.push(if model_may_stop(week, end) { counts.min() } else { none })
  }

  fewest[week.size]
}

// Returns how many loads the week took, or none if it was refused.
fn compare_with_model(listed: [Activity], limits: Room) -> Int? {
  codec = Codec(
    dictionary.parse(
      "limit sequence_slots {limits.sequence_slots}\nlimit call_slots {limits.call_slots}\n"
        + "limit bytes {limits.bytes}\n{commands}"
    )
  )

  lines = listed.map(each => "{each.tick()} {each.kind.words.replace("?", "{each.n}")}")
  known = codec.dictionary
  week = activities.parse(lines.join("\n"), known, sequences.parse(library, known))
  in_order = listed.sorted_by(activity => activity.beat)
  count = model_fewest_loads(in_order, limits) else {
    expect build(codec, week) fails Mistake { .. }
    return none
  }

  files = build(codec, week).files
  expect files.size == count
  var start = 0, runs = List<Run>()
  for file in files {
    load = codec.decode(file).schedule
    end = start + load.calls.size
    expect model_may_stop(in_order, end) and model_fits(in_order[start..end], limits)
    for event in load.timeline() {
      runs.push(Run { tick: event.tick, command: event.command, value: event.values[0] })
    }

    start = end
  }

  expect runs == model_runs(in_order)
  count
}

type Few = Int where 0 <= it <= 8
type Spare = Int where 0 <= it <= 50

test "agrees with the model on generated weeks" (
  first: Activity,
  others: List<Activity>,
  slots: (Few, Few),
  spare: Spare,
) {
  limits = Room { sequence_slots: slots.0, call_slots: slots.1, bytes: 29 + spare }
  _ = compare_with_model([first] + others, limits)
}

// Generated weeks are often refused, so this makes sure that many are split.
test "agrees with the model on weeks that take several loads" {
  var rng = random.new(1), split_weeks = 0
  for _ in 0..1000 {
    week = List.filled_by(10, _ => {
      Activity { beat: rng.below(21), kind: Kind.all[rng.below(5)], n: u8(rng.below(256)) }
    })

    limits = Room {
      sequence_slots: 1 + rng.below(2),
      call_slots: 3 + rng.below(6),
      bytes: 45 + rng.below(35),
    }

    if compare_with_model(week, limits) is some(count) and count > 1 { split_weeks += 1 }
  }

  expect split_weeks >= 150
}
