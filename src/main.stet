// strokes --high NEWTONS --low NEWTONS --rate HZ FILE...
//   [--base N] [--pieces [--min-strokes N] [--same-clock]]
must not panic

import cli
import io
import streams
import system
import ./gaps { SamplingRate }
import ./input
import ./pieces { MinStrokes }
import ./pulls { Thresholds }
import ./report { PieceOptions }
import ./samples { Force }
import ./sections { Section }
import ./stopwatch { Base }
import ./strokes { Settings }

// Splits recorded oar force into rowing strokes, and measures each one.
// Each FILE is a CSV with the columns time (seconds), force (newtons) and, optionally, rower.
data Options {
  files: Files,
  high: Force,               // a pull begins when force rises above this
  low: Force,                // and ends when force falls below this
  rate: SamplingRate,        // samples per second; a step of over 1.5 sampling periods is a gap
  base: Base = 1,            // time strokes/min over N strokes (1 to 10), up to a gap or rest
  pieces: Bool,              // also report each piece, and compare the rowers in it
  min_strokes: MinStrokes?,  // a piece needs this many strokes from some rower (default: 5)
  same_clock: Bool,          // find the pieces over all the files together
}
  where low < high, "--low has to be below --high",
    pieces or min_strokes is none, "--min-strokes needs --pieces",
    pieces or not same_clock, "--same-clock needs --pieces"

const default_min_strokes = 5

type Files = List<cli.File> where it.size > 0

Options is cli.Cli {
  files as "FILE",
  high as "--high NEWTONS",
  low as "--low NEWTONS",
  rate as "--rate HZ",
  base as "--base N",
  min_strokes as "--min-strokes N"
}

fn Options.piece_options(self) -> PieceOptions? {
  if not @pieces { return none }
  PieceOptions { min_strokes: @min_strokes else default_min_strokes, is_same_clock: @same_clock }
}

fn read_sections(file: cli.File, settings: Settings) -> List<Section> {
  var source = io.reader(file.path()), reader = input.Reader(file.text())
  var lines = streams.LineReader.new_fail_fast(input.max_line_bytes)
  var has_warned_of_merge = false
  while lines.next(() => source.next()) {
    line = lines.line_with_ending()
    if line.ends_with("\n") { reader.add_line(line) } else { warn_of_cut_line(file, lines.number) }
    if not has_warned_of_merge and reader.may_merge_rowers() {
      warn_of_merge(file)
      has_warned_of_merge = true
    }
  }

  reader.finish().map(recording => Section.of(recording, file.text(), settings))
}

fn warn_of_cut_line(file: cli.File, number: Size) {
  name = system.unquoted_line(file.text())
  Log.line(
    "strokes: {name}: line {number} wasn't used: it has no LF at its end, so it may be cut short"
  )
}

fn warn_of_merge(file: cli.File) {
  name = system.unquoted_line(file.text())
  Log.line("strokes: {name}: there's no rower column, so all rows are taken as one rower's")
}

// Returns a file that's the same as an earlier one, and so would count twice in the averages.
fn find_repeat(files: [cli.File]) -> cli.File? {
  // It looks at each file once at most, so that thousands of them are quick.
  claim io.stat.calls.size <= files.size
  claim never uses files except [io.stat]

  var seen = Set<(Int, Int)>()
  for file in files {
    found = io.stat(file.path()) else continue  // A missing file is reported when it's read.
    if not seen.add((found.device, found.inode)) { return file }
  }

  none
}

fn give_up(message: Str) -> u8 { io.report(1, "strokes: {system.unquoted_line(message)}") }

fn main() -> u8 {
  options = cli.read<Options>("strokes", reject_repeats: true) catch e { return cli.report(e) }
  thresholds = Thresholds { low: options.low, high: options.high }
  settings = Settings { thresholds, rate: options.rate }

  repeat = find_repeat(options.files) catch e { return give_up("{e.unquoted()}") }
  if repeat is some(file) { return give_up("{file.text()}: this file was given twice") }

  var sections = List<Section>()
  for file in options.files {
    sections.append(read_sections(file, settings)) catch e {
      return match e {
        input.InputError(problem) => give_up("{file.text()}: {problem.message()}")
        streams.LineTooLong(line) => give_up("{file.text()}: line {line.number}: a row is too long")
        io.Error(problem) => give_up("{problem.unquoted()}")
      }
    }
  }

  text = report.text(sections, options.base, options.piece_options())
  io.with_stdout(add => add(text)) catch e { return give_up("the report is incomplete: {e}") }

  0
}
