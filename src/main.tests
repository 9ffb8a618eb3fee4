// These tests run the real main on a simulated machine.
import server/scenarios { CommandResult, run_command, write_file }
import ./end_to_end/harness {
  high_100_low_50, high_4_low_2, is_counted_row, is_stroke_row, single_spaced, summary_tables,
  with_tool, write_crew, write_forces,
}
import ./model
import ./samples { Seconds }
import ./stopwatch { Base }

// Runs the command, and returns each rower's line of averages with single spaces.
fn averages_in(files: Str) -> List<Text> {
  report = run_command("{high_4_low_2} --rate 1 {files}").stdout
  summary_tables(report)[0].lines()[1..].map(single_spaced)
}

test "a rower's files are averaged together, but no stroke or cycle spans two" with scenarios {
  with_tool(() => {
    write_crew("a.csv", [("Ann", "0 4 6 2 0 4 6 2 0 9")])
    write_crew("b.csv", [("Bo", "9 0")])
    write_crew("c.csv", [("ANN", "_ _ _ _ _ _ _ _ _ _ 0 8 12 8 0")])
    expect averages_in("a.csv b.csv c.csv") == ["Ann 3 1 2.417 8.0 14.9 15.0", "Bo 0 1 - - - -"]
  })
}

test "files with no rower column are never averaged together" with scenarios {
  with_tool(() => {
    for path in ["a.csv", "A.csv"] { write_file(path, "time,force\n0,9\n") }
    expect averages_in("a.csv A.csv") == ["a.csv 0 1 - - - -", "A.csv 0 1 - - - -"]
  })
}

test "a file with no rower column isn't taken for a rower of the same name" with scenarios {
  with_tool(() => {
    write_file("ann", "time,force\n0,9\n")
    write_crew("b.csv", [("ann", "0 4 6 2 0")])
    expect averages_in("ann b.csv") == ["ann 0 1 - - - -", "ann 1 0 2.000 6.0 9.0 -"]
  })
}

test "a name can't send escape codes to the terminal" with scenarios {
  with_tool(() => {
    write_crew("a.csv", [("Ann\u{1b}[2J", "0 5 0")])
    output = run_command("{high_4_low_2} --rate 1 a.csv").stdout
    expect output.starts_with("Ann") and not output.contains("\u{1b}")
  })
}

test "nor can a name in a piece's table, or a file's in its heading" with scenarios {
  with_tool(() => {
    write_crew("a\u{1b}.csv", [("Ann\u{1b}[2J", "0 5 0")])
    output = run_command(
      "{high_4_low_2} --rate 1 --pieces --min-strokes {each(1, 1000)} a\u{1b}.csv"
    ).stdout
    expect output.contains(" in a\u{fffd}.csv") and not output.contains("\u{1b}")
  })
}

type FewStrokes = Int where 1 <= it <= 6

fn piece_flags(min_strokes: FewStrokes, is_same_clock: Bool) -> Text {
  "--pieces --min-strokes {min_strokes}{if is_same_clock { " --same-clock" } else { "" }}"
}

// Returns the report's lines, with the last column cut from each counted stroke's row.
fn without_stroke_rates(report: Str) -> List<Text> {
  report.lines().map(line => {
    "{if is_counted_row(line) { line.first_bytes(line.size - "strokes/min".size) } else { line }}"
  })
}

fn expect_agreement(logs: [model.Log], base: Base, min_strokes: FewStrokes, is_same_clock: Bool) {
  var practice = model.Practice(), command: Text = model.options
  for at, log in logs {
    write_file("{at}.csv", practice.record("{at}.csv", log))
    command += " {at}.csv"
  }

  outcome = run_command(command)
  if logs.find_where(log => log.rows.is_empty()) is some(at) {
    expect outcome
      == CommandResult { exit_code: 1, stderr: "strokes: {at}.csv: there are no readings\n" }
    return
  }

  expect outcome.exit_code == 0 and outcome.stderr == ""
  practice.expect_report(outcome.stdout, 1)

  longer = run_command("{command} {piece_flags(min_strokes, is_same_clock)}")
  expect longer.exit_code == 0 and longer.stderr == ""
  tables = longer.stdout.strip_prefix("{outcome.stdout}\n") else panic("the plain report is first")
  practice.expect_pieces(tables, min_strokes, is_same_clock)

  timed = run_command("{command} --base {base} {piece_flags(min_strokes, is_same_clock)}")
  expect timed.exit_code == 0 and timed.stderr == ""
  expect without_stroke_rates(timed.stdout) == without_stroke_rates(longer.stdout)
  practice.expect_report(timed.stdout.trim_suffix("\n{tables}"), base)
}

type Logs = List<model.Log> where 1 <= it.size <= 3

test "the report agrees with the model" (
  logs: Logs,
  base: Base,
  min_strokes: FewStrokes,
  is_same_clock: Bool,
) with scenarios {
  with_tool(() => expect_agreement(logs, base, min_strokes, is_same_clock))
}

test "the report agrees with the model on long recordings" (
  seed: u64,
  base: Base,
  is_same_clock: Bool,
) with scenarios {
  with_tool(() => expect_agreement(model.long_logs(seed), base, 5, is_same_clock))
}

test "the report agrees with the model on outings with rests" (
  seed: u64,
  base: Base,
  min_strokes: FewStrokes,
  is_same_clock: Bool,
) with scenarios {
  with_tool(() => expect_agreement(model.outing_logs(seed), base, min_strokes, is_same_clock))
}

test "the report agrees with the model on steady rowing" (seed: u64, base: Base) with scenarios {
  with_tool(() => expect_agreement([model.steady_log(seed)], base, 5, false))
}

test "the report agrees with the model on knocks and stuck sensors" (seed: u64, base: Base)
    with scenarios {
  with_tool(() => expect_agreement([model.faulty_log(seed)], base, 5, false))
}

test "the report agrees with the model on sensors that come and go" (seed: u64) with scenarios {
  with_tool(() => expect_agreement(model.patchy_logs(seed), 2, 1, false))
}

// Returns each row after the averages with its table's heading, in lower case and sorted, since the
// order and spelling of rowers do depend on who comes first.
fn piece_rows(flags: Str, files: [(Text, model.Log)]) -> List<Text> {
  var practice = model.Practice(), command = "{model.options} {flags}"
  for (name, log) in files {
    write_file(name, practice.record(name, log))
    command += " {name}"
  }

  report = run_command(command).stdout
  rows = summary_tables(report)[1..].flat_map(table => {
    lines = table.lines()
    lines.map(line => "{lines[0]} {line}".lower_ascii())
  })

  rows.sorted()
}

test "pieces don't depend on the order of the files, or on how rows are mixed" (
  seed: u64,
  min_strokes: FewStrokes,
  is_same_clock: Bool,
) with scenarios {
  logs = model.outing_logs(seed)
  files = List.filled_by(logs.size, at => ("{at}.csv", logs[at]))
  var reordered = files.reversed()
  for edit file in reordered { file.1.rows.sort_by_int(row => -Int(row.0)) }

  flags = piece_flags(min_strokes, is_same_clock)
  with_tool(() => {
    rows = piece_rows(flags, files)
    expect rows.size > 0 and piece_rows(flags, reordered) == rows
  })
}

// Returns the rows of figures, with single spaces, for forces that are `step` apart from `start`.
fn figures_for(settings: Str, start: Seconds, step: Seconds, forces: [Int]) -> List<Text> {
  write_forces("a.csv", forces.map(force => "{force}").join(" "), start, step)
  outcome = run_command("{settings} a.csv")
  expect outcome.exit_code == 0 and outcome.stderr == ""
  rows = outcome.stdout.lines().filter(line => is_stroke_row(line) or line.starts_with("a.csv "))
  rows.map(single_spaced)
}

const most = 1_000_000_000

// The figures in the next three tests were worked out separately, in exact fractions.
test "the largest forces, at the earliest time and the slowest rate" with scenarios {
  with_tool(() => {
    settings = "--low 0 --high 999999999.999999 --rate 0.000001"
    forces = [-most, most, most, -most, most, -most]
    expect figures_for(settings, -1_000_000_000_000, 1_500_000, forces) == [
      "1 -999998500000.000 - - - - left out: too long, at 2250000.000 s",
      "2 -999994000000.000 - - - - left out: too long, at 750000.000 s",
      "a.csv 0 2 - - - -",
    ]

    expect figures_for(settings, -1_000_000_000_000, 3, forces) == [
      "1 -999999999997.000 4.500 1000000000.0 3750001000.0 -",
      "2 -999999999988.000 1.500 1000000000.0 750001000.0 6.7",
      "a.csv 2 0 3.000 1000000000.0 2250001000.0 6.7",
    ]
  })
}

test "the most negative forces, at the latest time" with scenarios {
  with_tool(() => {
    settings = "--low=-999999999.999999 --high=-999999999.5 --rate 0.000001"
    forces = [-most, 1 - most, 1 - most, -most, 1 - most, -most]
    expect figures_for(settings, 999_992_500_000, 1_500_000, forces) == [
      "1 999994000000.000 - - - - left out: too long, at 3749998.500 s",
      "2 999998500000.000 - - - - left out: too long, at 2249998.500 s",
      "a.csv 0 2 - - - -",
    ]

    expect figures_for(settings, 999_999_999_990, 2, forces) == [
      "1 999999999991.000 5.000 -999999999.0 -4999997996.3 -",
      "2 999999999997.000 3.000 -999999999.0 -2999997998.3 10.0",
      "a.csv 2 0 4.000 -999999999.0 -3999997997.3 10.0",
    ]
  })
}

test "the widest thresholds, with samples a microsecond apart" with scenarios {
  with_tool(() => {
    settings = "--low=-999999999.999999 --high 999999999.999999 --rate 1500000"
    forces = [-most, most, most, -most, most, -most]
    expect figures_for(settings, 999_999_999_999.999995, 0.000001, forces) == [
      "1 1000000000000.000 - - - - left out: too short, at 0.000 s",
      "2 1000000000000.000 - - - - left out: too short, at 0.000 s",
      "a.csv 0 2 - - - -",
    ]

    expect figures_for(settings.replace("1500000", "10"), 999_999_999_999.5, 0.1, forces) == [
      "1 999999999999.600 0.200 1000000000.0 100001000.0 -",
      "2 999999999999.900 0.100 1000000000.0 1000.0 200.0",
      "a.csv 2 0 0.150 1000000000.0 50001000.0 200.0",
    ]
  })
}

test "the longest gap, at the fastest rate" with scenarios {
  with_tool(() => {
    settings = "--low 0 --high 1 --rate 9223372036854.775807"
    expect figures_for(settings, -1_000_000_000_000, 2_000_000_000_000, [most, -most]) == [
      "1 -1000000000000.000 - - - - left out: cut off by the start of the recording; "
        + "gap from -1000000000000.000 to 1000000000000.000 s",
      "a.csv 0 1 - - - -",
    ]
  })
}

test "a spreadsheet's export is read, with its byte-order mark, quotes and spaces" with scenarios {
  rows = [
    "\u{feff}Force,note, Rower ,TIME",
    `0,,"Lee, Jo",0`,
    `0,"a ""b""",Bo,0`,
    ",,,",
    `4e2,,"LEE, JO",1`,
    " 200 ,, bo ,1.0000000000000002",
    "-nan(ind),,Bo,1.5",
    `0,,"Lee, Jo",2`,
    "0,,BO,2",
  ]

  with_tool(() => {
    write_file("club.csv", rows.join("\r\n") + "\r\n")
    expected = """
      Lee, Jo in club.csv: 3 samples, 0 gaps
      stroke  start s  duration s  peak N  impulse N·s  strokes/min
           1    0.250       1.625   400.0        384.4            -

      Bo in club.csv: 3 samples, 0 gaps
      stroke  start s  duration s  peak N  impulse N·s  strokes/min
           1    0.500       1.250   200.0        168.8            -

      Averages
      rower    counted  left out  duration s  peak N  impulse N·s  strokes/min
      Lee, Jo        1         0       1.625   400.0        384.4            -
      Bo             1         0       1.250   200.0        168.8            -

      """
    expect run_command("{high_100_low_50} --rate 1 club.csv") == CommandResult { stdout: expected }
  })
}
