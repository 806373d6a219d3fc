// The command line, and all reading and writing of files.
import cli
import error
import file_trees
import io
import system
import ./activities { Week }
import ./builder { Build }
import ./dictionary { Dictionary }
import ./load_file { Codec }
import ./report
import ./sequences
import ./source { Mistake }

// Nothing is written but the loads of a build that succeeded.
claim before save_loads(_, saved) {
  last builder.build returned built and built.files == saved.files
}

claim never uses files except [files.read, save_loads]

// Packs a satellite's timed activities into binary loads that each end in a safe state.
data Options { command: Command }

type Command =
  | build(BuildOptions)  // write the week's loads

data BuildOptions {
  dictionary: cli.File,
  sequences: cli.File,
  activities: cli.File,
  out: cli.File,  // the folder for the loads, which has to be new or empty
}

Options is cli.Cli { command as "COMMAND" }

BuildOptions is cli.Cli {
  dictionary as "DICTIONARY",
  sequences as "SEQUENCES",
  activities as "ACTIVITIES",
  out as "--out FOLDER"
}

// An input breaks a rule, or a file can't be read or written.
type Failure = refused(Text) | inaccessible(Text)

fn refusal(file: cli.File, mistake: Mistake) -> Failure {
  place = if mistake.line is some(line) { ":{line}" } else { "" }
  :refused("{file.path()}{place}: {mistake.message}")
}

fn read_file(file: cli.File) -> List<u8> {
  io.read(file.path()) catch e { fail Failure.inaccessible("{e.unquoted()}") }
}

fn parse_file<T: Owned>(file: cli.File, parse: fn(Str) -> T fails Mistake) -> T {
  text = read_file(file).into_text() else fail Failure.refused("{file.path()}: it isn't UTF-8 text")
  parse(text) catch mistake { fail refusal(file, mistake) }
}

fn read_codec(file: cli.File) -> Codec { Codec(parse_file(file, text => dictionary.parse(text))) }

fn read_week(known: Dictionary, sequences_file: cli.File, activities_file: cli.File) -> Week {
  library = parse_file(sequences_file, text => sequences.parse(text, known))
  parse_file(activities_file, text => activities.parse(text, known, library))
}

// The folder appears whole or not at all, and never replaces one that has anything in it.
fn save_loads(folder: Path, built: Build) {
  options = system.TreeOptions {
    max_total_bytes: Size.largest(),
    max_entries: Size.largest(),
    mode: 0o666,
    allow_empty_target: true,
  }

  file_trees.save_tree_with(
    folder,
    options,
    (edit tree) => for at, file in built.files {
      tree.add_file(built.loads[at].label.file_name(), fill: add => add(file))
    },
  ) catch error.Error(e) {
    fail Failure.inaccessible("{folder}: can't save the loads: {e.text()}")
  }
}

fn run_build(options: BuildOptions) {
  codec = read_codec(options.dictionary)
  week = read_week(codec.dictionary, options.sequences, options.activities)
  built = builder.build(codec, week) catch mistake { fail refusal(options.activities, mistake) }
  save_loads(options.out.path(), built)
  Console.print(report.summary(codec.dictionary.limits, built.loads).trim_end())
}

fn report_error(exit_code: u8, message: Str) -> u8 {
  io.report(exit_code, "satload: {system.unquoted_line(message)}")
}

fn main() -> u8 {
  options = cli.read<Options>("satload") catch e { return cli.report(e) }
  {
    match options.command {
      :build(build) => run_build(build)
    }
  } catch failure {
    return match failure {
      :refused(message) => report_error(1, message)
      :inaccessible(message) => report_error(2, message)
    }
  }

  0
}
