// The command line. Every file is read or saved from here.
import cli
import io
import system
import ./activities { Week }
import ./builder { Build }
import ./checker
import ./contacts { Contact, Sending }
import ./cutoff { Cut }
import ./dictionary { Dictionary }
import ./equipment { Hazard }
import ./load_file { Codec, Flaw, Load }
import ./out_folder { NotSaved }
import ./report
import ./schedule { Event }
import ./sequences { Ticks }
import ./source { Mistake }

// Nothing is written but the loads of a build that succeeded.
claim before save_loads(_, saved) {
  last builder.build returned built and built.files == saved.files
}

claim never uses files except [files.read, save_loads]

// A small file can stand for a huge timeline, so a load is only expanded if it fits the satellite.
claim before report.timeline(known, load) { load.room().fits(known.limits) }
claim before checker.expand(expanded) { checker.check_loads(loads: expanded) returned _ }

// Loads are only said to have passed if those very loads did.
claim before report.verdict(passed) { checker.check_loads(loads: passed) returned _ }

// They're only said to be as requested if the loads that passed run what's kept of the week that
// was read.
claim before report.request_verdict() {
  last report.verdict(passed) returned _
    and last activities.parse returned week
    and last cutoff.cut(week, _) returned cut
    and checker.same_commands(checker.expand(passed), cut.kept.schedule.timeline())
}

// And only if they're a whole build, so that no other load of it can run anything more.
claim before report.request_verdict() {
  last report.verdict(passed) returned _ and checker.is_whole(passed)
}

// The activities that are counted as left out are all of those that the cut didn't keep.
claim before report.left_out(counted) { last cutoff.cut returned cut and cut.left_out == counted }

// Packs a satellite's timed activities into binary loads that each end in a safe state.
data Options { command: Command }

type Command =
  | build(BuildOptions)  // write the week's loads
  | check(CheckOptions)  // expand loads into a timeline, and check them

data BuildOptions {
  dictionary: cli.File,
  sequences: cli.File,
  activities: cli.File,
  out: cli.File,        // the folder for the loads, which has to be new or empty
  contacts: cli.File?,  // split the week so that these ground contacts can carry the loads
  send_after: Tick?,    // send load 1 after this tick, such as the last of an earlier build
  until: Tick?,         // leave out the activities that start after this tick
} where send_after is none or contacts is not none, "--send-after needs --contacts"

data CheckOptions {
  dictionary: cli.File,
  loads: LoadFiles,
  sequences: cli.File?,   // the sequences that the activities use
  activities: cli.File?,  // also check that the loads run exactly these activities
  contacts: cli.File?,    // also check that these ground contacts can carry the loads
  send_after: Tick?,      // send load 1 after this tick, such as the last of an earlier build
  until: Tick?,           // leave out the activities that start after this tick
}
  where (sequences is none) == (activities is none), "--sequences and --activities go together",
    until is none or activities is not none, "--until needs --activities",
    send_after is none or contacts is not none, "--send-after needs --contacts"

type LoadFiles = List<cli.File> where it.size > 0

// A tick that's written as in the activities. A plain number's option would also take a sign.
data Tick { tick: Ticks }

Tick is Shown {
  fn text(self) -> Text { "{@tick}" }
}

Tick is FromText {
  misfit = "must be a tick"

  fn read(text: Str) -> Tick? { Tick { tick: try sequences.parse_ticks(text) } }
}

Options is cli.Cli { command as "COMMAND" }

BuildOptions is cli.Cli {
  dictionary as "DICTIONARY",
  sequences as "SEQUENCES",
  activities as "ACTIVITIES",
  out as "--out FOLDER",
  send_after as "--send-after TICK",
  until as "--until TICK"
}

CheckOptions is cli.Cli {
  dictionary as "DICTIONARY",
  loads as "LOAD",
  send_after as "--send-after TICK",
  until as "--until TICK"
}

// An input breaks a rule, or a file can't be read or written.
type Failure = refused(Text) | inaccessible(Text)

fn refusal(file: cli.File, mistake: Mistake) -> Failure {
  place = if mistake.line is some(line) { ":{line}" } else { "" }
  :refused("{file.path()}{place}: {mistake.message}")
}

fn read_file(file: cli.File) -> List<u8> {
  io.read(file.path()) catch e { fail Failure.inaccessible("{e.unquoted()}") }
}

fn parse_file<T: Owned>(file: cli.File, parse: fn(Str) -> T fails Mistake) -> T {
  text = read_file(file).into_text() else fail Failure.refused("{file.path()}: it isn't UTF-8 text")
  parse(text) catch mistake { fail refusal(file, mistake) }
}

fn read_codec(file: cli.File) -> Codec { Codec(parse_file(file, text => dictionary.parse(text))) }

fn read_week(known: Dictionary, sequences_file: cli.File, activities_file: cli.File) -> Week {
  library = parse_file(sequences_file, text => sequences.parse(text, known))
  parse_file(activities_file, text => activities.parse(text, known, library))
}

fn read_contacts(file: cli.File?) -> List<Contact>? {
  parse_file(try file, text => contacts.parse(text))
}

fn cut_week(file: cli.File, take week: Week, until: Tick?) -> Cut {
  cutoff.cut(week, until?.tick) catch mistake { fail refusal(file, mistake) }
}

// The folder appears whole or not at all, and never replaces one that has anything in it.
fn save_loads(folder: Path, built: Build) {
  names = built.loads.map(load => load.label.file_name())
  out_folder.save(folder, names, built.files) catch NotSaved { message } {
    fail Failure.inaccessible("{folder}: {message}")
  }
}

fn run_build(options: BuildOptions) {
  // The proof of the same rule for the whole program, above, relies on this.
  claim before save_loads(_, saved) {
    last builder.build returned made and made.files == saved.files
  }

  // Given contacts, nothing is saved unless the ones that were read can carry it.
  claim before save_loads(_, saved) {
    options.contacts is none
      or (last contacts.parse returned listed
        and checker.check_sending(listed, saved.loads, options.send_after?.tick) succeeds)
  }

  // No load is to be sent while an earlier build may still be running.
  claim before report.summary(_, _, sendings) {
    if options.send_after is some(busy) and sendings is some(plan) {
      every sending in plan { sending.from > busy.tick }
    }
  }

  // The loads run what's kept when the week that was read is cut at the given tick.
  claim before save_loads(_, saved) {
    last activities.parse returned whole
      and last cutoff.cut(whole, options.until?.tick) returned part
      and checker.same_commands(checker.expand(saved.loads), part.kept.schedule.timeline())
  }

  // Nothing that's saved runs after that tick.
  claim before save_loads(_, saved) {
    if options.until is some(until) {
      every event in checker.expand(saved.loads) { event.tick <= until.tick }
    }
  }

  claim if succeeds and options.until is not none { report.left_out called }

  codec = read_codec(options.dictionary)
  week = read_week(codec.dictionary, options.sequences, options.activities)
  ground = read_contacts(options.contacts)
  cut = cut_week(options.activities, week, options.until)
  built = builder.build(codec, cut.kept, ground, options.send_after?.tick) catch failure {
    fail refusal(options.activities, match failure {
      Hazard(hazard) => cut.blame(hazard)
      Mistake(mistake) => mistake
    })
  }

  save_loads(options.out.path(), built)
  Console.print(report.summary(codec.dictionary.limits, built.loads, built.sendings).trim_end())
  if options.until is not none { Console.print(report.left_out(cut.left_out)) }
}

fn read_load(codec: Codec, file: cli.File) -> Load {
  codec.decode(read_file(file)) catch Flaw { message } {
    fail Failure.refused("{file.path()}: {message}")
  }
}

// Returns the loads in the order of their numbers.
fn read_loads(codec: Codec, files: [cli.File]) -> List<Load> {
  var loads = files.map(file => read_load(codec, file))
  loads.sort_by(load => load.label.number)
  loads
}

// The loads, and what else they're checked against. There's a request if activities were given.
data CheckInputs { loads: List<Load>, request: Cut?, ground: List<Contact>? }

// The first mistake is the one that's reported, so the week is read first, but only cut once every
// file has been read.
fn read_check_inputs(codec: Codec, options: CheckOptions) -> CheckInputs {
  (some(sequences_file), some(week_file)) = (options.sequences, options.activities) else {
    loads = read_loads(codec, options.loads)
    return CheckInputs { loads, request: none, ground: read_contacts(options.contacts) }
  }

  week = read_week(codec.dictionary, sequences_file, week_file)
  loads = read_loads(codec, options.loads)
  ground = read_contacts(options.contacts)
  CheckInputs { loads, request: cut_week(week_file, week, options.until), ground }
}

fn print_timelines(known: Dictionary, loads: [Load]) {
  for load in loads {
    if load.room().fits(known.limits) { Console.print(report.timeline(known, load)) }
  }
}

// Fails with the first flaw, so the order of these checks decides which refusal is given. Returns
// how each load is sent, if there are contacts.
fn judge(known: Dictionary, inputs: CheckInputs, send_after: Ticks?) -> List<Sending>? {
  // These pass on what the checks prove, since the proofs about the verdicts need them.
  claim if succeeds {
    match inputs.ground {
      some(listed) => result == checker.check_sending(listed, inputs.loads, send_after)
      none => result is none
    }
  }

  claim if succeeds and inputs.request is some(cut) {
    checker.same_commands(checker.expand(inputs.loads), cut.kept.schedule.timeline())
      and checker.is_whole(inputs.loads)
  }

  // The loads only use the request's ticks. The proof of `run_check` needs this for --until.
  claim if succeeds and inputs.request is some(cut) {
    every event in checker.expand(inputs.loads) {
      any asked: Event {
        cut.kept.schedule.asks_for(asked) and asked.tick == event.tick
      }
    }
  }

  CheckInputs { loads, request, ground } = inputs
  checker.check_loads(known, loads)
  if request is some(cut) {
    checker.check_request(known, checker.expand(loads), cut.kept.schedule.timeline())
  }

  sendings = ground.map(listed => checker.check_sending(listed, loads, send_after))

  // This belongs with `check_request`, but it comes last because part of a build is only refused
  // for being a part if nothing else is wrong with it.
  if request is not none { checker.check_whole(loads) }
  sendings
}

fn print_verdicts(inputs: CheckInputs, sendings: List<Sending>?, until: Tick?) {
  CheckInputs { loads, request, .. } = inputs
  Console.print(report.verdict(loads))
  if request is not none { Console.print(report.request_verdict()) }
  if sendings is some(plan) { Console.print(report.sending_verdict(plan)) }
  if request is some(cut) and until is not none { Console.print(report.left_out(cut.left_out)) }
}

fn run_check(options: CheckOptions) {
  // No file is skipped, and a check can't succeed without the verdicts that it was asked for.
  claim before report.verdict(passed) { passed.size == options.loads.size }
  claim if succeeds {
    report.verdict called and load_file.Codec.decode never failed
  }

  claim if succeeds and options.activities is not none { report.request_verdict called }

  // Given contacts, loads only pass if the ones that were read can carry them.
  claim before report.verdict(passed) {
    options.contacts is none
      or (last contacts.parse returned listed
        and checker.check_sending(listed, passed, options.send_after?.tick) succeeds)
  }

  // No load is to be sent while an earlier build may still be running.
  claim before report.sending_verdict(sent) {
    if options.send_after is some(busy) {
      every sending in sent { sending.from > busy.tick }
    }
  }

  // The week is cut at the given tick, and loads only pass if nothing in them runs after it.
  claim before cutoff.cut(_, tick) { tick == options.until?.tick }
  claim before report.verdict(passed) {
    if options.until is some(until) {
      every event in checker.expand(passed) { event.tick <= until.tick }
    }
  }

  claim if succeeds and options.until is not none { report.left_out called }

  codec = read_codec(options.dictionary)
  inputs = read_check_inputs(codec, options)

  // The timelines come before the verdict, since they show how a bad load goes wrong.
  print_timelines(codec.dictionary, inputs.loads)
  sendings = judge(codec.dictionary, inputs, options.send_after?.tick) catch Flaw { message } {
    fail Failure.refused(message)
  }

  print_verdicts(inputs, sendings, options.until)
}

fn report_error(exit_code: u8, message: Str) -> u8 {
  io.report(exit_code, "satload: {system.unquoted_line(message)}")
}

fn main() -> u8 {
  options = cli.read<Options>("satload", reject_repeats: true) catch e { return cli.report(e) }
  {
    match options.command {
      :build(build) => run_build(build)
      :check(check) => run_check(check)
    }
  } catch failure {
    return match failure {
      :refused(message) => report_error(1, message)
      :inaccessible(message) => report_error(2, message)
    }
  }

  0
}
