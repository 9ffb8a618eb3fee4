// The warnings: first those under a recording's heading, and then those on standard error.
import server/scenarios { CommandResult, run_command, write_file }
import ./harness { high_100_low_50, high_4_low_2, is_counted_row, with_tool, write_lines }

test "times in milliseconds get the warning that most samples are followed by a gap"
    with scenarios {
  with_tool(() => {
    write_lines("ms.csv", "time,force 0,0 1000,200 2000,0 3000,0")
    expected = """
      ms.csv: 4 samples, 3 gaps
      Most samples are followed by a gap. Check --rate, and that times are in seconds.
      stroke   start s  duration s  peak N  impulse N·s  strokes/min
           1  1000.000           -       -            -            -  left out: 2 gaps between 0.000 and 2000.000 s

      Averages
      rower   counted  left out  duration s  peak N  impulse N·s  strokes/min
      ms.csv        0         1           -       -            -            -

      """
    expect run_command("{high_100_low_50} --rate 1 ms.csv") == CommandResult { stdout: expected }
  })
}

test "the report helps with a wrong threshold, rate or unit" with scenarios {
  with_tool(() => {
    write_file("ms.csv", "\u{feff}time,force\r\n0,0\r\n1000,3\r\n2000,0\r\n")
    expect run_command("{high_4_low_2} --rate 1 ms.csv").stdout.lines()[..3] == [
      "ms.csv: 3 samples, 2 gaps",
      "Most samples are followed by a gap. Check --rate, and that times are in seconds.",
      "No strokes: no reading is above the high threshold.",
    ]
  })
}

test "a rate that's too low gets a warning, and still decides what a gap is" with scenarios {
  with_tool(() => {
    write_lines("a.csv", "time,force 0,0 0.01,200 0.02,430 0.09,430 0.10,200 0.11,0")
    expected = """
      a.csv: 6 samples, 0 gaps
      Most samples come too soon for --rate, so gaps may be missed. Check --rate, and the rower column.
      stroke  start s  duration s  peak N  impulse N·s  strokes/min
           1    0.005       0.103   430.0         38.1            -

      Averages
      rower  counted  left out  duration s  peak N  impulse N·s  strokes/min
      a.csv        1         0       0.103   430.0         38.1            -

      """
    expect run_command("{high_100_low_50} --rate 10 a.csv") == CommandResult { stdout: expected }
  })
}

test "each recording's steps are judged alone, and over half have to be short" with scenarios {
  with_tool(() => {
    write_lines(
      "four.csv",
      "time,rower,force 0,Ann,0 0.75,Ann,200 1.5,Ann,0 "
        + "0,Bo,0 0.751,Bo,200 1.502,Bo,0 0,Cy,0 0.5,Cy,200 1.5,Cy,0 0,Di,0",
    )
    expected = """
      Ann in four.csv: 3 samples, 0 gaps
      Most samples come too soon for --rate, so gaps may be missed. Check --rate, and the rower column.
      stroke  start s  duration s  peak N  impulse N·s  strokes/min
           1    0.375       0.938   200.0        126.6            -

      Bo in four.csv: 3 samples, 0 gaps
      stroke  start s  duration s  peak N  impulse N·s  strokes/min
           1    0.376       0.939   200.0        126.7            -

      Cy in four.csv: 3 samples, 0 gaps
      stroke  start s  duration s  peak N  impulse N·s  strokes/min
           1    0.250       1.000   200.0        131.3            -

      Di in four.csv: 1 sample, 0 gaps
      No strokes: no reading is above the high threshold.

      Averages
      rower  counted  left out  duration s  peak N  impulse N·s  strokes/min
      Ann          1         0       0.938   200.0        126.6            -
      Bo           1         0       0.939   200.0        126.7            -
      Cy           1         0       1.000   200.0        131.3            -
      Di           0         0           -       -            -            -

      """
    expect run_command("{high_100_low_50} --rate 1 four.csv") == CommandResult { stdout: expected }
  })
}

test "a row with no force makes no short step" with scenarios {
  with_tool(() => {
    write_lines("a.csv", "time,force 0,0 0.05, 0.1,200 0.15,NaN 0.2,200 0.25, 0.3,0")
    expected = """
      a.csv: 4 samples, 0 gaps
      stroke  start s  duration s  peak N  impulse N·s  strokes/min
           1    0.050       0.225   200.0         36.9            -

      Averages
      rower  counted  left out  duration s  peak N  impulse N·s  strokes/min
      a.csv        1         0       0.225   200.0         36.9            -

      """
    expect run_command("{high_100_low_50} --rate 10 a.csv") == CommandResult { stdout: expected }
  })
}

test "a sensor that starts late or dies gets a warning, by its own rower's rows" with scenarios {
  with_tool(() => {
    write_lines(
      "crew.csv",
      "time,rower,force 0,Ann,0 0,Bo,0 0,Cy, 1,Ann,200 1,Bo,400 1,Cy, 2,Ann,0 2,Bo,0 2,Cy,0 "
        + "3,Ann,200 3,Bo,NaN 3,Cy,200 4,Ann,0 4,Bo,NaN 4,Cy,0 5,Ann,200 5,Bo,NaN 5,Cy, "
        + "6,Ann,0 6,Bo,NaN 6,Cy, 0.5,Di,NaN 2,Di,0 3,Di,200 4,Di,0 5.5,Di,NaN 0,Ed,NaN 6,Ed,NaN",
    )
    expected = """
      Ann in crew.csv: 7 samples, 0 gaps
      stroke  start s  duration s  peak N  impulse N·s  strokes/min
           1    0.500       1.250   200.0        168.8            -
           2    2.500       1.250   200.0        168.8         30.0
           3    4.500       1.250   200.0        168.8         30.0

      Bo in crew.csv: 3 samples, 0 gaps
      No force after 2.000 s. Check the sensor.
      stroke  start s  duration s  peak N  impulse N·s  strokes/min
           1    0.250       1.625   400.0        384.4            -

      Cy in crew.csv: 3 samples, 0 gaps
      No force before 2.000 s. Check the sensor.
      No force after 4.000 s. Check the sensor.
      stroke  start s  duration s  peak N  impulse N·s  strokes/min
           1    2.500       1.250   200.0        168.8            -

      Di in crew.csv: 3 samples, 0 gaps
      stroke  start s  duration s  peak N  impulse N·s  strokes/min
           1    2.500       1.250   200.0        168.8            -

      Ed in crew.csv: 0 samples, 0 gaps
      No strokes: no reading is above the high threshold.

      Averages
      rower  counted  left out  duration s  peak N  impulse N·s  strokes/min
      Ann          3         0       1.250   200.0        168.8         30.0
      Bo           1         0       1.625   400.0        384.4            -
      Cy           1         0       1.250   200.0        168.8            -
      Di           1         0       1.250   200.0        168.8            -
      Ed           0         0           -       -            -            -

      """
    expect run_command("{high_100_low_50} --rate 1 crew.csv") == CommandResult { stdout: expected }
  })
}

fn merge_warning(path: Str) -> Text {
  "strokes: {path}: there's no rower column, so all rows are taken as one rower's\n"
}

test "mixed rowers under another heading get two warnings, and the next file none" with scenarios {
  with_tool(() => {
    write_lines("seats.csv", "time,seat,force 0,1,0 0.05,2,0 0.1,1,0 0.15,2,0 0.2,1,0")
    write_lines("b.csv", "time,force 0,0 0.1,200 0.2,0")
    expected = """
      seats.csv: 5 samples, 0 gaps
      Most samples come too soon for --rate, so gaps may be missed. Check --rate, and the rower column.
      No strokes: no reading is above the high threshold.

      b.csv: 3 samples, 0 gaps
      stroke  start s  duration s  peak N  impulse N·s  strokes/min
           1    0.050       0.125   200.0         16.9            -

      Averages
      rower      counted  left out  duration s  peak N  impulse N·s  strokes/min
      seats.csv        0         0           -       -            -            -
      b.csv            1         0       0.125   200.0         16.9            -

      """
    expect run_command("{high_100_low_50} --rate 10 seats.csv b.csv")
      == CommandResult { stdout: expected, stderr: merge_warning("seats.csv") }
  })
}

test "rowers who follow one another under another heading get a warning" with scenarios {
  with_tool(() => {
    write_file(
      "seats.csv",
      each(
        "time,seat,force\n0,1,0\n1,1,200\n2,1,0\n3,2,0\n4,2,400\n5,2,0\n",
        "# rower,time,force\n1,0,0\n1,1,200\n1,2,0\n2,3,0\n2,4,400\n2,5,0\n",
      ),
    )
    expected = """
      seats.csv: 6 samples, 0 gaps
      stroke  start s  duration s  peak N  impulse N·s  strokes/min
           1    0.500       1.250   200.0        168.8            -
           2    3.250       1.625   400.0        384.4         21.8

      Averages
      rower      counted  left out  duration s  peak N  impulse N·s  strokes/min
      seats.csv        2         0       1.438   300.0        276.6         21.8

      """
    expect run_command("{high_100_low_50} --rate 1 seats.csv")
      == CommandResult { stdout: expected, stderr: merge_warning("seats.csv") }
  })
}

table OtherHeading | written: Str {
  seat             | "seat"
  commented        | "# rower"
  plural           | "rowers"
  blank            | ""
  quoted           | `"a,rower"`
}

type FewRows = Int where 0 <= it <= 3
data Sheet { others: List<OtherHeading>, has_rower: Bool, is_reversed: Bool, row_count: FewRows }
type Sheets = List<Sheet> where 1 <= it.size <= 3

fn Sheet.contents(self) -> Text {
  var contents = ",,,\n"  // A blank row isn't the header, however wide it is.
  for row in 0..=@row_count {
    var cells: List<Text> = if row == 0 { ["time", "force"] } else { ["{row}", "{row % 2 * 9}"] }
    if @has_rower {
      cells.push(if row == 0 { " Rower" } else { "Ann" })
    }

    for other in @others { cells.push(other.written) }
    if @is_reversed { cells.reverse() }
    contents += "{cells.join(",")}\n"
  }

  contents
}

fn run_sheets(sheets: [Sheet]) -> CommandResult {
  var command = "{high_4_low_2} --rate 1"
  for at, sheet in sheets {
    write_file("{at}.csv", sheet.contents())
    command += " {at}.csv"
  }

  run_command(command)
}

test "other columns change nothing, but for one warning in each file with no rower column" (
  sheets: Sheets,
) with scenarios {
  var warnings = ""
  for at, sheet in sheets {
    if not sheet.has_rower and not sheet.others.is_empty() { warnings += merge_warning("{at}.csv") }
    if sheet.row_count == 0 { break }  // Its header is accepted, and then the run stops.
  }

  with_tool(() => {
    plain = run_sheets(sheets.map(sheet => Sheet { ..sheet, others: [] }))
    expect run_sheets(sheets) == CommandResult { ..plain, stderr: warnings + plain.stderr }
  })
}

test "the warning of no rower column comes just when a header is accepted" with scenarios {
  (contents, is_accepted, problem) = each(
    ("time,seat,force\n0,1\n", true, "line 2: the header has 3 cells, but this has 2"),
    ("time,seat,force\n0,1,0\n1,1,0", true, "line 3 wasn't used"),
    ("time,seat,force", false, "line 1 wasn't used"),
    ("time,seat,newtons\n0,1,0\n", false, "line 1: the header has no force column"),
  )

  with_tool(() => {
    write_file("a.csv", contents)
    stderr = run_command("{high_4_low_2} --rate 1 a.csv").stderr
    warning = if is_accepted { merge_warning("a.csv") } else { "" }
    expect stderr.starts_with("{warning}strokes: a.csv: {problem}")
    expect stderr.count("no rower column") == if is_accepted { 1 } else { 0 }
  })
}

test "a last line with no ending gets a warning, and the strokes before it count" with scenarios {
  with_tool(() => {
    write_file("a.csv", "time,force\n0,0\n1,200\n2,0\n3,200\n4,1")
    expected = """
      a.csv: 4 samples, 0 gaps
      stroke  start s  duration s  peak N  impulse N·s  strokes/min
           1    0.500       1.250   200.0        168.8            -
           2    3.000           -       -            -            -  left out: cut off by the end of the recording

      Averages
      rower  counted  left out  duration s  peak N  impulse N·s  strokes/min
      a.csv        1         1       1.250   200.0        168.8            -

      """
    warning =
      "strokes: a.csv: line 6 wasn't used: it has no LF at its end, so it may be cut short\n"
    expect run_command("{high_100_low_50} --rate 1 a.csv")
      == CommandResult { stdout: expected, stderr: warning }
  })
}

test "a force that's cut short in the last line doesn't end a pull" with scenarios {
  with_tool(() => {
    write_file("a.csv", "time,force\n0,0\n1,120\n2,1")  // The logger died while writing 150.
    outcome = run_command("{high_4_low_2} --rate 1 a.csv")
    expect outcome.exit_code == 0
    expect outcome.stdout.contains("left out: cut off by the end of the recording")
    expect outcome.stderr
      == "strokes: a.csv: line 4 wasn't used: it has no LF at its end, so it may be cut short\n"
  })
}

// Returns the report's rows for the strokes that count.
fn counted_in(contents: Str) -> List<Text> {
  write_file("a.csv", contents)
  rows = run_command("{high_4_low_2} --rate 1 a.csv").stdout.lines()
  rows.filter(is_counted_row).map(row => "{row}")
}

// Each last cell here has a start that reads as another valid one, which would change a stroke.
test "wherever a file is cut off, just the strokes that were all written count" with scenarios {
  ending = each("\n", "\r\n")
  lines = each(
    "time,force 0,0 1,120 2,150 3,0 4,120 5,150 6,0",
    "force,time 0,0.25 9,1.25 9,2.25 0,3.25 9,4.25 9,5.25 0,6.25",
    "time,force,rower 0,0,1 1,9,1 2,9,1 3,0,1 4,9,1 5,0,10 5,9,1 6,0,1",
  )
    .words()
    .list()

  contents = lines.join(ending) + ending
  first_stroke_end = (lines[..5].join(ending) + ending).size
  with_tool(() => {
    all_strokes = counted_in(contents)
    expect all_strokes.size == 2
    for size in 0..contents.size {
      written = if size < first_stroke_end { 0 } else { 1 }
      expect counted_in(contents.first_bytes(size)) == all_strokes[..written]
    }
  })
}
