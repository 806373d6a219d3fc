import ./samples { kestrel }
import ./source { Mistake }

test "reads the example" {
  sequences = parse(samples.sequences_text, kestrel())
  expect sequences.map(each => "{each.name} {each.steps.size} {each.duration()}")
    == ["IMAGE 7 72", "DOWNLINK 5 541"]
  expect sequences[0].steps[1] == Step { offset: 0, command: 2, operands: [:constant(1)] }
  expect sequences[0].steps[3].operands == [:parameter(1), :parameter(2)]
}

test "a parameter allows only what all of its uses allow" {
  text = "sequence S n\n+0 POINT_AT_EARTH roll=$n\n+1 EXPOSE ms=$n filter=red"
  expect parse(text, kestrel())[0].parameters.map(each => each.allowed()) == ["1..30"]
}

fn mistake_in(text: Str) -> Text {
  _ = parse(text, kestrel()) catch Mistake { line: some(line), message } {
    return "{line}: {message}"
  }

  "none"
}

test mistake_in {
  ""                                   => "none"
  "+0 OPEN_SHUTTER"                    => "1: expected: sequence NAME PARAMETER..."
  "sequence S"                         => "1: S has no steps"
  "sequence CAMERA"                    => "1: CAMERA is already a command"
  "sequence S\n+0 OPEN_SHUTTER\nsequence S\n+0 OPEN_SHUTTER" => "3: S is already a sequence"
  "sequence S\n5 OPEN_SHUTTER"         => "2: expected: +TICKS COMMAND NAME=VALUE..."
  "sequence S\n+-5 OPEN_SHUTTER"       => "2: expected: +TICKS COMMAND NAME=VALUE..."
  "sequence S\n+0"                     => "2: expected: +TICKS COMMAND NAME=VALUE..."
  "sequence S\n+0 S"                   => "2: S isn't a command"
  "sequence S\n+0 SEND_IMAGES kbps=63" => "2: kbps=63 isn't allowed: expected 64..2048"
  "sequence S\n+0 SEND_IMAGES kbps=$n" => "2: $n isn't a parameter"
  "sequence S n\n+0 OPEN_SHUTTER"      => "1: parameter n is never used"
  "sequence S\n+5 OPEN_SHUTTER\n+4 CLOSE_SHUTTER" =>
    "3: this step is earlier than the one above: times count from the start"
  "sequence S n\n+0 SEND_IMAGES kbps=$n\n+0 POINT_AT_EARTH roll=$n" =>
    "3: the uses of $n need the same choices, or ranges that overlap"
  "sequence S n\n+0 CAMERA power=$n\n+0 HEATER level=$n" =>
    "3: the uses of $n need the same choices, or ranges that overlap"
}
