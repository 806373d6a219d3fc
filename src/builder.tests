import random
import ./activities
import ./cutoff { Cut }
import ./dictionary { Room }
import ./equipment { Hazard }
import ./samples { kestrel, week_of }
import ./sequences

// Builds what's kept, and words a hazard as the command does.
fn build_cut(
  codec: Codec,
  cut: Cut,
  ground: List<Contact>? = none,
  send_after: Ticks? = none,
) -> Build {
  build(codec, cut.kept, ground, send_after) catch Hazard(hazard) { fail cut.blame(hazard) }
}

fn uncut(week: Week) -> Cut { cutoff.cut(week, none) }

test "a week that ends unsafe is refused at the line that's to blame" {
  week = week_of("9 CLOSE_SHUTTER\n5 RADIO power=on")
  expect build_cut(Codec(kestrel()), uncut(week)) fails Mistake {
    line: 2,
    message: "RADIO at tick 5 leaves radio=on, and nothing restores the safe radio=off",
  }
}

test "a stretch that's too long for one load is refused, and not split" {
  text = "0 CLOSE_SHUTTER\n1 RADIO power=on\n9 RADIO power=off\n" + "5 CLOSE_SHUTTER\n".repeat(5)
  expect build(Codec(kestrel()), week_of(text)) fails Mistake { line: 2, message }
    and message
      == "there's no safe place to stop from tick 1 to 9,"
        + " and that stretch needs 7 call slots (the limit is 6)"
}

// Unicode's line endings. Editors agree on the first two, and differ on the others.
table Ending | text: Str {
  lf         | "\n"
  cr_lf      | "\r\n"
  cr         | "\r"
  vertical   | "\u{b}"
  form_feed  | "\u{c}"
  next_line  | "\u{85}"
  line       | "\u{2028}"
  paragraph  | "\u{2029}"
}

fn files_from(texts: [Text]) -> List<List<u8>> {
  known = dictionary.parse(texts[0])
  week = activities.parse(texts[2], known, sequences.parse(texts[1], known))
  build_cut(Codec(known), uncut(week)).files
}

test "however a line of any input ends, the loads are the same or the build stops" {
  var texts: List<Text> = [samples.dictionary_text, samples.sequences_text, samples.week_text]
  expected = files_from(texts)
  input = each(0..3)
  ending = each(Ending.all)
  comment = each("", "#", " # São Paulo, 東京")
  original = copy texts[input]
  lines = original.lines()
  for at in 1..=lines.size {
    texts[input] = lines[..at].join("\n") + comment + ending.text + lines[at..].join("\n")
    files = files_from(texts) catch Mistake { .. } {
      expect ending is not :lf | :cr_lf
      continue
    }

    expect files == expected
  }
}

// The rest compares the builder with a slow model of a small mission, written from SPEC.md and
// FORMAT.md. Its states, arguments and parameters come in pairs that allow the same words, listed
// in different orders, so that mixing two up gives a wrong answer and not just a refusal.
const commands = """
  state lamp off on safe=off
  state fan on off safe=off
  command LAMP 1
    arg power off on
    sets lamp=$power
  command MARK 2
    arg n 0..255
    arg m -4..11
  command POWER 5
    arg fan off on
    arg lamp off on
    sets lamp=$lamp
    sets fan=$fan
  command SNAP 4
    needs fan=off
    needs lamp=on
  command REST 3
    needs lamp=off
    sets fan=off
  """

const library = """
  sequence FLASH n
    +0 LAMP power=on
    +20 MARK n=$n m=-4
    +20 LAMP power=off
  sequence ECHO m n
    +20 MARK m=$m n=$n
    +60 MARK n=$n m=$m
  sequence SWAP a b
    +0 MARK n=$b m=$a
    +0 MARK n=$a m=$b
  sequence CYCLE lamp fan
    +0 POWER lamp=$lamp fan=$fan
    +20 LAMP power=off
    +20 REST
  """

// `bits` is what a call's values take. The last two columns are a sequence's entry in the table.
table Kind | bits: Int | table_bytes: Int | table_bits: Int {
  lamp     | 1         | 0                | 0
  mark     | 12        | 0                | 0
  power    | 2         | 0                | 0
  snap     | 0         | 0                | 0
  rest     | 0         | 0                | 0
  flash    | 8         | 11               | 6
  echo     | 12        | 9                | 0
  swap     | 8         | 9                | 0
  cycle    | 2         | 10               | 1
}

// Activities start on multiples of 20 ticks, so that they often tie and overlap.
type Beat = Int where 0 <= it <= 20
type Signed = Int where -4 <= it <= 11
type Overlap = Int where 0 <= it <= 11
type Power = off | on

// Each kind uses only some of the values.
type Activity {
  beat: Beat,
  kind: Kind,
  n: u8,
  m: Signed,
  a: Overlap,
  b: Overlap,
  lamp: Power,
  fan: Power,
}

type Order = lamp(Power) | mark(n: Int, m: Int) | power(lamp: Power, fan: Power) | snap | rest
type Run { tick: Int, order: Order }

fn Activity.tick(self) -> Int { 20 * @beat }

fn Activity.line(self) -> Text {
  "{@tick()} " + match @kind {
    :lamp => "LAMP power={@lamp.name}"
    :mark => "MARK m={@m} n={@n}"
    :power => "POWER lamp={@lamp.name} fan={@fan.name}"
    :snap => "SNAP"
    :rest => "REST"
    :flash => "FLASH n={@n}"
    :echo => "ECHO m={@m} n={@n}"
    :swap => "SWAP a={@a} b={@b}"
    :cycle => "CYCLE fan={@fan.name} lamp={@lamp.name}"
  }
}

fn Activity.runs(self) -> List<Run> {
  steps: List<(Int, Order)> = match @kind {
    :lamp => [(0, :lamp(@lamp))]
    :mark => [(0, :mark(@n, @m))]
    :power => [(0, :power(@lamp, @fan))]
    :snap => [(0, :snap)]
    :rest => [(0, :rest)]
    :flash => [(0, :lamp(:on)), (20, :mark(@n, -4)), (20, :lamp(:off))]
    :echo => [(20, :mark(@n, @m)), (60, :mark(@n, @m))]
    :swap => [(0, :mark(@b, @a)), (0, :mark(@a, @b))]
    :cycle => [(0, :power(@lamp, @fan)), (20, :lamp(:off)), (20, :rest)]
  }

  steps.map(((offset, order)) => Run { tick: @tick() + offset, order })
}

fn Run.line(self) -> Text {
  "{@tick} " + match @order {
    :lamp(power) => "LAMP power={power.name}"
    :mark(n, m) => "MARK n={n} m={m}"
    :power(lamp, fan) => "POWER fan={fan.name} lamp={lamp.name}"
    :snap => "SNAP"
    :rest => "REST"
  }
}

fn model_runs(week: [Activity]) -> List<Run> {
  week.flat_map(activity => activity.runs()).sorted_by(run => run.tick)
}

table Refusal | phrase: Str {
  unmet_need  | ", but "
  left_unsafe | "nothing restores the safe"
  too_large   | "there's no safe place to stop"
}

fn model_hazard(week: [Activity]) -> Refusal? {
  var lamp = Power.off, fan = Power.off
  for run in model_runs(week) {
    match run.order {
      :lamp(power) => lamp = power
      :mark(_, _) => {}
      :power(new_lamp, new_fan) => (lamp, fan) = (new_lamp, new_fan)
      :snap => if lamp == :off or fan == :on { return :unmet_need }
      :rest => if lamp == :on { return :unmet_need } else { fan = :off }
    }
  }

  if lamp == :on or fan == :on { :left_unsafe } else { none }
}

fn model_may_stop(week: [Activity], at: Int) -> Bool {
  model_hazard(week[..at]) is none
    and (at == week.size or model_runs(week[..at]).all(run => run.tick < week[at].tick()))
}

fn model_room(load: [Activity]) -> Room {
  slots = Kind.all.filter(kind => kind.table_bytes > 0 and load.any(each => each.kind == kind))
  bits = slots.sum(kind => kind.table_bits) + load.sum(activity => activity.kind.bits)
  var bytes = 24 + 3 + bits.ceil_div(8) + slots.sum(kind => kind.table_bytes), previous = 0
  for activity in load {
    bytes += if activity.tick() - previous < 128 { 2 } else { 3 }
    previous = activity.tick()
  }

  Room { sequence_slots: slots.size, call_slots: load.size, bytes }
}

fn model_fits(load: [Activity], limits: Room) -> Bool {
  room = model_room(load)
  room.sequence_slots <= limits.sequence_slots
    and room.call_slots <= limits.call_slots
    and room.bytes <= limits.bytes
}

// Tries every way to split the week.
fn model_fewest_loads(week: [Activity], limits: Room) -> Int? {
  var fewest: List<Int?> = [0]
  for end in 1..=week.size {
    var counts = List<Int>()
    for start in 0..end {
      if fewest[start] is some(count) and model_fits(week[start..end], limits) {
        counts.push(count + 1)
      }
    }

    fewest.push(if model_may_stop(week, end) { counts.min() } else { none })
  }

  fewest[week.size]
}

fn mission(listed: [Activity], limits: Room) -> (Codec, Week) {
  known = dictionary.parse(
    "limit sequence_slots {limits.sequence_slots}\nlimit call_slots {limits.call_slots}\n"
      + "limit bytes {limits.bytes}\n{commands}"
  )

  text = listed.map(activity => activity.line()).join("\n")
  week = activities.parse(text, known, sequences.parse(library, known))
  (Codec(known), week)
}

type Outcome = one_load | several_loads | refused(Refusal)

fn expect_refusal(codec: Codec, cut: Cut, refusal: Refusal) -> Outcome {
  expect build_cut(codec, cut) fails Mistake { message, .. } and message.contains(refusal.phrase)
  :refused(refusal)
}

fn compare_with_model(listed: [Activity], limits: Room) -> Outcome {
  (codec, week) = mission(listed, limits)
  whole = uncut(week)
  in_order = listed.sorted_by(activity => activity.beat)
  if model_hazard(in_order) is some(hazard) { return expect_refusal(codec, whole, hazard) }
  count = model_fewest_loads(in_order, limits) else return expect_refusal(codec, whole, :too_large)

  files = build(codec, week).files
  expect files.size == count
  var start = 0, lines = List<Text>()
  for file in files {
    load = codec.decode(file).schedule
    end = start + load.calls.size
    expect model_may_stop(in_order, end) and model_fits(in_order[start..end], limits)
    for event in load.timeline() { lines.push("{event.tick} {event.show(codec.dictionary)}") }
    start = end
  }

  expect lines == model_runs(in_order).map(run => run.line())
  if count == 1 { :one_load } else { :several_loads }
}

type Few = Int where 0 <= it <= 8
type Spare = Int where 0 <= it <= 70

test "agrees with the model on generated weeks" (
  first: Activity,
  others: List<Activity>,
  slots: (Few, Few),
  spare: Spare,
) {
  limits = Room { sequence_slots: slots.0, call_slots: slots.1, bytes: 29 + spare }
  _ = compare_with_model([first] + others, limits)
}

fn random_activity(edit rng: random.Rng) -> Activity {
  Activity {
    beat: rng.below(21),
    kind: Kind.all[rng.below(Kind.all.size)],
    n: u8(rng.below(256)),
    m: rng.below(16) - 4,
    a: rng.below(12),
    b: rng.below(12),
    lamp: Power.all[rng.below(2)],
    fan: Power.all[rng.below(2)],
  }
}

// Generated weeks are often refused, so this makes sure that many end in each way.
test "agrees with the model on weeks that take several loads, and on each kind of refusal" {
  var rng = random.new(1), outcomes = List<Outcome>()
  for _ in 0..2000 {
    week = List.filled_by(10, _ => random_activity(edit rng))
    limits = Room {
      sequence_slots: 1 + rng.below(4),
      call_slots: 3 + rng.below(6),
      bytes: 45 + rng.below(50),
    }

    outcomes.push(compare_with_model(week, limits))
  }

  expect outcomes.count(outcome => outcome == :several_loads) >= 150
  for refusal in Refusal.all {
    expect outcomes.count(outcome => outcome == :refused(refusal)) >= 100
  }
}

// The splitter never offers the checker a bad load, so this test cuts the week itself.
test "wherever a week is cut, its loads pass the check only if the model says that they may" {
  limits = Room { sequence_slots: 2, call_slots: 4, bytes: 58 }
  var rng = random.new(2), passed = 0
  for _ in 0..400 {
    in_order = List.filled_by(6, _ => random_activity(edit rng)).sorted_by(each => each.beat)
    (codec, week) = mission(in_order, limits)

    // This reads oversized files too.
    (roomy, _) = mission(in_order, Room { ..limits, bytes: 999 })
    for cut in 1..6 {
      files = encode(codec, [week.schedule.portion(0, cut), week.schedule.portion(cut, 6)])
      loads = files.map(file => roomy.decode(file))
      may_pass = model_may_stop(in_order, cut)
        and model_hazard(in_order) is none
        and model_fits(in_order[..cut], limits)
        and model_fits(in_order[cut..], limits)
      if may_pass {
        expect check_loads(codec.dictionary, loads) succeeds
        passed += 1
      } else {
        expect check_loads(codec.dictionary, loads) fails Flaw { .. }
      }
    }
  }

  expect 100 <= passed <= 1000
}

// Sends the activities in `start..end` through each contact, a tick at a time.
fn model_sending(
  week: [Activity],
  start: Int,
  end: Int,
  ground: [Contact],
  send_after: Ticks?,
) -> Sending? {
  earlier = model_runs(week[..start])
  bytes = model_room(week[start..end]).bytes
  var ways = List<Sending>()
  for contact in ground {
    var ticks = List<Ticks>()
    for tick in contact.first..=contact.last {
      if tick >= week[start].tick() or earlier.any(run => run.tick >= tick) { continue }
      if send_after is some(busy) and tick <= busy { continue }
      ticks.push(tick)
      if ticks.size * contact.rate >= bytes {
        ways.push(Sending { station: contact.station, from: ticks[0], to: tick, backups: 0 })
        break
      }
    }
  }

  ways.sort_by(way => way.to)
  soonest = try ways.first()
  Sending { ..soonest, backups: ways.size - 1 }
}

// A start of the week that's split into loads, with how many activities each has.
type Split { counts: List<Int>, sendings: List<Sending> }

// Returns every split that can be sent, of every start of the week.
fn model_splits(
  week: [Activity],
  limits: Room,
  ground: [Contact],
  send_after: Ticks?,
) -> List<Split> {
  var splits: List<Split> = [Split { counts: [], sendings: [] }]
  for end in 1..=week.size {
    if not model_may_stop(week, end) { continue }
    for start in 0..end {
      if not model_fits(week[start..end], limits) { continue }
      sending = model_sending(week, start, end, ground, send_after) else continue
      earlier = splits.filter(split => split.counts.sum() == start)
      for Split { counts, sendings } in earlier {
        splits.push(Split { counts: counts + [end - start], sendings: sendings + [sending] })
      }
    }
  }

  splits
}

// What the contacts do to a week's build.
type Change = same_refusal | no_first_load | no_later_load | same_cuts | other_cuts | more_loads

fn compare_with_contacts(
  listed: [Activity],
  limits: Room,
  ground: List<Contact>,
  send_after: Ticks?,
) -> Change {
  (codec, week) = mission(listed, limits)
  without = build_cut(codec, uncut(week)) catch mistake {
    expect build_cut(codec, uncut(week), ground, send_after) fails Mistake { line, message }
      and Mistake { line, message } == mistake
    return :same_refusal
  }

  in_order = listed.sorted_by(activity => activity.beat)
  splits = model_splits(in_order, limits, ground, send_after)
  best = splits.max_by(split => (split.counts.sum(), -split.counts.size, split.counts[..]))
    else panic("the empty start can always be sent")
  if in_order.get(best.counts.sum()) is some(stuck) {
    position = listed.find(stuck) else panic("it was listed")
    expect build(codec, week, ground, send_after) fails Mistake { line, message }
      and line == position + 1
      and message == "no contact can carry the activity at tick {stuck.tick()}"
    return if best.counts.is_empty() { :no_first_load } else { :no_later_load }
  }

  built = build(codec, week, ground, send_after)
  expect built.loads.map(load => load.schedule.calls.size) == best.counts
  expect built.sendings == best.sendings
  expect expand(built.loads).map(event => "{event.tick} {event.show(codec.dictionary)}")
    == model_runs(in_order).map(run => run.line())

  if built.files.size > without.files.size { return :more_loads }
  if without.loads.map(load => load.schedule.calls.size) != best.counts { return :other_cuts }
  expect built.files == without.files
  :same_cuts
}

fn random_contact(edit rng: random.Rng, station: Str) -> Contact {
  first = rng.below(2) * rng.below(400)
  Contact { first, last: first + rng.below(500), station, rate: 1 + rng.below(3) }
}

test "agrees with the model on weeks with contacts, whatever they do to the build" {
  follows_on = each(false, true)
  harmless = [Kind.mark, Kind.flash, Kind.echo, Kind.swap, Kind.cycle]
  var rng = random.new(3), changes = List<Change>()
  for _ in 0..4000 {
    // Only one activity may be a hazard, so that most weeks get as far as the contacts.
    var week = List.filled_by(8, _ => random_activity(edit rng))
    for at in 1..week.size { week[at].kind = harmless[rng.below(harmless.size)] }
    limits = Room {
      sequence_slots: 2 + rng.below(3),
      call_slots: 3 + rng.below(6),
      bytes: 55 + rng.below(50),
    }

    ground = List.filled_by(rng.below(8), at => random_contact(edit rng, "S{at}"))
    send_after: Ticks? = if follows_on { rng.below(60) } else { none }
    changes.push(compare_with_contacts(week, limits, ground, send_after))
  }

  for kind in Change.all { expect changes.count(change => change == kind) >= 50 }
}

fn Order.sets(self, state: Str) -> Power? {
  match self {
    :lamp(power) => if state == "lamp" { power } else { none }
    :power(lamp, fan) => if state == "lamp" { lamp } else { fan }
    :rest => if state == "fan" { :off } else { none }
    :mark(_, _) | :snap => none
  }
}

// Blames the first state that's on at the tick. "Nothing restores" it only if nothing comes later.
fn model_unsafe_stop(listed: [Activity], tick: Ticks) -> Mistake {
  var runs = List<(Run, Int)>()
  for at, activity in listed {
    for run in activity.runs() { runs.push((run, at)) }
  }

  runs.sort_by(((run, at)) => (run.tick, listed[at].beat))
  for state in ["lamp", "fan"] {
    (run, at) = runs.last_where(((each, _)) => each.tick <= tick and each.order.sets(state) != none)
      else continue
    if run.order.sets(state) == :off { continue }
    blame = "{run.order.name.upper_ascii()} at tick {run.tick} leaves {state}=on"
    message = if listed.any(activity => activity.tick() > tick) {
      "can't stop at tick {tick}: {blame}, and the safe state is {state}=off"
    } else {
      "{blame}, and nothing restores the safe {state}=off"
    }

    return Mistake { line: at + 1, message }
  }

  panic("everything is off")
}

// What becomes of a week that's cut at a tick.
type CutOutcome =
  | too_early
  | inside_activity
  | unsafe_stop
  | unsafe_week
  | part_refused
  | part_built
  | nothing_left_out

fn compare_up_to(listed: [Activity], limits: Room, tick: Ticks) -> CutOutcome {
  (codec, week) = mission(listed, limits)
  trimmed = listed.filter(activity => activity.tick() <= tick)
  if trimmed.is_empty() {
    expect cutoff.cut(week, tick) fails Mistake { line: none, .. }
    return :too_early
  }

  running = trimmed.filter(activity => activity.runs().any(run => run.tick > tick))
  if running.min_by(activity => activity.beat) is some(first) {
    position = listed.find(first) else panic("it was listed")
    expect cutoff.cut(week, tick) fails Mistake { line, .. } and line == position + 1
    return :inside_activity
  }

  cut = cutoff.cut(week, tick)
  left_out = cut.left_out?.calls else []
  expect left_out.map(call => Int(call.tick))
    == listed.map(activity => activity.tick()).filter(start => start > tick).sorted()

  outcome = compare_with_model(trimmed, limits)
  if outcome == :refused(:left_unsafe) {
    expect build_cut(codec, cut) fails Mistake { line, message }
      and Mistake { line, message } == model_unsafe_stop(listed, tick)
    return if left_out.is_empty() { :unsafe_week } else { :unsafe_stop }
  }

  if outcome is :refused(refusal) {
    _ = expect_refusal(codec, cut, refusal)
    return :part_refused
  }

  built = build(codec, cut.kept)
  expect built.files == build(codec, mission(trimmed, limits).1).files
  expect built.loads.sum(load => load.schedule.calls.size) + left_out.size == listed.size

  runs = model_runs(listed.sorted_by(activity => activity.beat))
  expect expand(built.loads).map(event => "{event.tick} {event.show(codec.dictionary)}")
    == runs.filter(run => run.tick <= tick).map(run => run.line())
  if left_out.is_empty() { :nothing_left_out } else { :part_built }
}

test "agrees with the model on weeks that are cut at a tick, or just beside one" {
  limits = Room { sequence_slots: 3, call_slots: 3, bytes: 70 }
  var rng = random.new(4), outcomes = List<CutOutcome>()
  for _ in 0..3000 {
    week = List.filled_by(6, _ => random_activity(edit rng))
    outcomes.push(compare_up_to(week, limits, 20 * rng.below(24) + 19 + rng.below(3)))
  }

  for kind in CutOutcome.all { expect outcomes.count(outcome => outcome == kind) >= 100 }
}
