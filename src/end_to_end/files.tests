// Files and names: what's read, whose strokes are averaged together, and how names are shown.
import server/scenarios { CommandResult, run_command, write_file }
import ./harness {
  high_100_low_50, high_4_low_2, single_spaced, summary_tables, with_tool, write_crew,
}

test "a spreadsheet's export is read, with its byte-order mark, quotes and spaces" with scenarios {
  rows = [
    "\u{feff}Force,note, Rower ,TIME",
    `0,,"Lee, Jo",0`,
    `0,"a ""b""",Bo,0`,
    ",,,",
    `4e2,,"LEE, JO",1`,
    " 200 ,, bo ,1.0000000000000002",
    "-nan(ind),,Bo,1.5",
    `0,,"Lee, Jo",2`,
    "0,,BO,2",
  ]

  with_tool(() => {
    write_file("club.csv", rows.join("\r\n") + "\r\n")
    expected = """
      Lee, Jo in club.csv: 3 samples, 0 gaps
      stroke  start s  duration s  peak N  impulse N·s  strokes/min
           1    0.250       1.625   400.0        384.4            -

      Bo in club.csv: 3 samples, 0 gaps
      stroke  start s  duration s  peak N  impulse N·s  strokes/min
           1    0.500       1.250   200.0        168.8            -

      Averages
      rower    counted  left out  duration s  peak N  impulse N·s  strokes/min
      Lee, Jo        1         0       1.625   400.0        384.4            -
      Bo             1         0       1.250   200.0        168.8            -

      """
    expect run_command("{high_100_low_50} --rate 1 club.csv") == CommandResult { stdout: expected }
  })
}

// Runs the command, and returns each rower's line of averages with single spaces.
fn averages_in(files: Str) -> List<Text> {
  report = run_command("{high_4_low_2} --rate 1 {files}").stdout
  summary_tables(report)[0].lines()[1..].map(single_spaced)
}

test "a rower's files are averaged together, but no stroke or cycle spans two" with scenarios {
  with_tool(() => {
    write_crew("a.csv", [("Ann", "0 4 6 2 0 4 6 2 0 9")])
    write_crew("b.csv", [("Bo", "9 0")])
    write_crew("c.csv", [("ANN", "_ _ _ _ _ _ _ _ _ _ 0 8 12 8 0")])
    expect averages_in("a.csv b.csv c.csv") == ["Ann 3 1 2.417 8.0 14.9 15.0", "Bo 0 1 - - - -"]
  })
}

test "files with no rower column are never averaged together" with scenarios {
  with_tool(() => {
    for path in ["a.csv", "A.csv"] { write_file(path, "time,force\n0,9\n") }
    expect averages_in("a.csv A.csv") == ["a.csv 0 1 - - - -", "A.csv 0 1 - - - -"]
  })
}

test "a file with no rower column isn't taken for a rower of the same name" with scenarios {
  with_tool(() => {
    write_file("ann", "time,force\n0,9\n")
    write_crew("b.csv", [("ann", "0 4 6 2 0")])
    expect averages_in("ann b.csv") == ["ann 0 1 - - - -", "ann 1 0 2.000 6.0 9.0 -"]
  })
}

test "a name can't send escape codes to the terminal" with scenarios {
  with_tool(() => {
    write_crew("a.csv", [("Ann\u{1b}[2J", "0 5 0")])
    output = run_command("{high_4_low_2} --rate 1 a.csv").stdout
    expect output.starts_with("Ann") and not output.contains("\u{1b}")
  })
}

test "no name in a piece's table or heading can send escape codes" with scenarios {
  with_tool(() => {
    write_crew("a\u{1b}.csv", [("Ann\u{1b}[2J", "0 5 0")])
    output = run_command(
      "{high_4_low_2} --rate 1 --pieces --min-strokes {each(1, 1000)} a\u{1b}.csv"
    ).stdout
    expect output.contains(" in a\u{fffd}.csv") and not output.contains("\u{1b}")
  })
}
