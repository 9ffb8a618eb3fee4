// Runs the command on generated logs, and compares it with the slow model and with itself.
import server/scenarios { CommandResult, run_command, write_file }
import ./harness { is_counted_row, summary_tables, with_tool }
import /src/model/checks { Practice }
import /src/model/logs {
  Log, knock_and_stuck_sensor_log, long_logs, missing_force_logs, outing_logs, steady_log,
}
import /src/model/model
import /src/stopwatch { Base }

type FewStrokes = Int where 1 <= it <= 6

fn piece_flags(min_strokes: FewStrokes, is_same_clock: Bool) -> Text {
  "--pieces --min-strokes {min_strokes}{if is_same_clock { " --same-clock" } else { "" }}"
}

// Returns the report's lines, with the last column cut from each counted stroke's row.
fn without_stroke_rates(report: Str) -> List<Text> {
  report.lines().map(line => {
    "{if is_counted_row(line) { line.first_bytes(line.size - "strokes/min".size) } else { line }}"
  })
}

fn expect_agreement(logs: [Log], base: Base, min_strokes: FewStrokes, is_same_clock: Bool) {
  var practice = Practice(), command: Text = model.options
  for at, log in logs {
    write_file("{at}.csv", practice.record("{at}.csv", log))
    command += " {at}.csv"
  }

  outcome = run_command(command)
  if logs.find_where(log => log.rows.is_empty()) is some(at) {
    expect outcome
      == CommandResult { exit_code: 1, stderr: "strokes: {at}.csv: there are no readings\n" }
    return
  }

  expect outcome.exit_code == 0 and outcome.stderr == ""
  practice.expect_report(outcome.stdout, 1)

  longer = run_command("{command} {piece_flags(min_strokes, is_same_clock)}")
  expect longer.exit_code == 0 and longer.stderr == ""
  tables = longer.stdout.strip_prefix("{outcome.stdout}\n") else panic("the plain report is first")
  practice.expect_pieces(tables, min_strokes, is_same_clock)

  timed = run_command("{command} --base {base} {piece_flags(min_strokes, is_same_clock)}")
  expect timed.exit_code == 0 and timed.stderr == ""
  expect without_stroke_rates(timed.stdout) == without_stroke_rates(longer.stdout)
  practice.expect_report(timed.stdout.trim_suffix("\n{tables}"), base)
}

type Logs = List<Log> where 1 <= it.size <= 3

test "the report agrees with the model" (
  logs: Logs,
  base: Base,
  min_strokes: FewStrokes,
  is_same_clock: Bool,
) with scenarios {
  with_tool(() => expect_agreement(logs, base, min_strokes, is_same_clock))
}

test "the report agrees with the model on long recordings" (
  seed: u64,
  base: Base,
  is_same_clock: Bool,
) with scenarios {
  with_tool(() => expect_agreement(long_logs(seed), base, 5, is_same_clock))
}

test "the report agrees with the model on outings with rests" (
  seed: u64,
  base: Base,
  min_strokes: FewStrokes,
  is_same_clock: Bool,
) with scenarios {
  with_tool(() => expect_agreement(outing_logs(seed), base, min_strokes, is_same_clock))
}

test "the report agrees with the model on steady rowing" (seed: u64, base: Base) with scenarios {
  with_tool(() => expect_agreement([steady_log(seed)], base, 5, false))
}

test "the report agrees with the model on knocks and stuck sensors" (seed: u64, base: Base)
    with scenarios {
  with_tool(() => expect_agreement([knock_and_stuck_sensor_log(seed)], base, 5, false))
}

test "the report agrees with the model on sensors that come and go" (seed: u64) with scenarios {
  with_tool(() => expect_agreement(missing_force_logs(seed), 2, 1, false))
}

// Returns each row after the averages with its table's heading, in lower case and sorted, since the
// order and spelling of rowers do depend on who comes first.
fn piece_rows(flags: Str, files: [(Text, Log)]) -> List<Text> {
  var practice = Practice(), command = "{model.options} {flags}"
  for (name, log) in files {
    write_file(name, practice.record(name, log))
    command += " {name}"
  }

  report = run_command(command).stdout
  rows = summary_tables(report)[1..].flat_map(table => {
    lines = table.lines()
    lines.map(line => "{lines[0]} {line}".lower_ascii())
  })

  rows.sorted()
}

test "pieces don't depend on the order of the files, or on how rows are mixed" (
  seed: u64,
  min_strokes: FewStrokes,
  is_same_clock: Bool,
) with scenarios {
  logs = outing_logs(seed)
  files = List.filled_by(logs.size, at => ("{at}.csv", logs[at]))
  var reordered = files.reversed()
  for edit file in reordered { file.1.rows.sort_by_int(row => -Int(row.0)) }

  flags = piece_flags(min_strokes, is_same_clock)
  with_tool(() => {
    rows = piece_rows(flags, files)
    expect rows.size > 0 and piece_rows(flags, reordered) == rows
  })
}
