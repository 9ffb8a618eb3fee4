// The tables that --pieces adds, with --min-strokes and --same-clock.
import server/scenarios { CommandResult, run_command }
import ./harness { high_100_low_50, with_tool, write_crew, write_forces, write_lines }

// Expects the report that's printed without --pieces, and then a blank line and these tables.
fn expect_pieces(piece_options: Str, files: Str, tables: Str) {
  plain = run_command("{high_100_low_50} --rate 1 {files}").stdout
  expect run_command("{high_100_low_50} --rate 1 --pieces {piece_options} {files}")
    == CommandResult { stdout: "{plain}\n{tables}" }
}

test "each piece has a table, and a tap between them is outside" with scenarios {
  with_tool(() => {
    idle = "0 ".repeat(10)
    write_crew("pair.csv", [
      ("Ann", "{"0 400 0 ".repeat(5)} {idle} 0 {idle} 0 0 {"500 0 ".repeat(5)}"),
      ("Bo", "{"0 200 0 ".repeat(5)} {idle} 200 {idle} 0 0 {"600 0 ".repeat(4)} 0 0"),
    ])
    expected = """
      Piece 1 in pair.csv: 0.250 to 12.500 s
      rower  counted  left out  duration s  peak N  impulse N·s  strokes/min  % of top
      Ann          5         0       1.625   400.0        384.4         20.0     100.0
      Bo           5         0       1.250   200.0        168.8         20.0      43.9

      Piece 2 in pair.csv: 37.167 to 45.200 s
      rower  counted  left out  duration s  peak N  impulse N·s  strokes/min  % of top
      Ann          5         0       1.700   500.0        487.5         30.0      82.7
      Bo           4         0       1.750   600.0        589.6         30.0     100.0

      Outside pieces in pair.csv
      rower  counted  left out  duration s  peak N  impulse N·s  strokes/min
      Ann          0         0           -       -            -            -
      Bo           1         0       1.250   200.0        168.8            -

      """
    expect_pieces("", "pair.csv", expected)
  })
}

test "a piece is the whole boat's, and ends after over 10 seconds" with scenarios {
  with_tool(() => {
    idle = "0 ".repeat(9)
    write_crew("three.csv", [
      ("Ann", "0 200 {idle} 0 {idle} 200 {idle} 0 0"),
      ("Bo", "0 0 {idle} 200 {idle} 0 {idle} 199.6 0"),
      ("Cy", "0 ".repeat(33)),
    ])
    expected = """
      Piece 1 in three.csv: 0.500 to 20.500 s
      rower  counted  left out  duration s  peak N  impulse N·s  strokes/min  % of top
      Ann          2         0       1.250   200.0        168.8            -     100.0
      Bo           1         0       1.250   200.0        168.8            -     100.0
      Cy           0         0           -       -            -            -         -

      Piece 2 in three.csv: 30.501 to 30.501 s
      rower  counted  left out  duration s  peak N  impulse N·s  strokes/min  % of top
      Ann          0         0           -       -            -            -         -
      Bo           1         0       1.248   199.6        168.3            -     100.0
      Cy           0         0           -       -            -            -         -

      """
    expect_pieces("--min-strokes 1", "three.csv", expected)
  })
}

test "strokes that are left out help to make a piece" with scenarios {
  with_tool(() => {
    write_lines(
      "a.csv",
      "time,force 0,0 1,200 2,0 3,0 4,0 5,0 6,0 7,0 8,0 9,200 11,0 12,0 13,0 14,0 15,0 16,0 "
        + "17,200 18,0 19,0 33,0 34,0 35,200 36,0 37,200 38,0 39,0 40,900",
    )
    expected = """
      Piece 1 in a.csv: 0.500 to 16.500 s
      rower  counted  left out  duration s  peak N  impulse N·s  strokes/min  % of top
      a.csv        2         1       1.250   200.0        168.8            -     100.0

      Piece 2 in a.csv: 34.500 to 40.000 s
      rower  counted  left out  duration s  peak N  impulse N·s  strokes/min  % of top
      a.csv        2         1       1.250   200.0        168.8         30.0     100.0

      """
    expect_pieces("--min-strokes 3", "a.csv", expected)
  })
}

fn write_two_oars() {
  idle = "0 ".repeat(14)
  write_forces("bow.csv", "0 200 0 0 200 {idle} 200 0 200 0")
  write_forces("stroke.csv", "0 400 0 0 400 {idle} 400 0 0 0")
}

test "each file has its own pieces" with scenarios {
  with_tool(() => {
    write_two_oars()
    expected = """
      Piece 1 in bow.csv: 0.500 to 3.500 s
      rower    counted  left out  duration s  peak N  impulse N·s  strokes/min  % of top
      bow.csv        2         0       1.250   200.0        168.8         20.0     100.0

      Piece 2 in bow.csv: 18.500 to 20.500 s
      rower    counted  left out  duration s  peak N  impulse N·s  strokes/min  % of top
      bow.csv        2         0       1.250   200.0        168.8         30.0     100.0

      Piece 1 in stroke.csv: 0.250 to 3.250 s
      rower       counted  left out  duration s  peak N  impulse N·s  strokes/min  % of top
      stroke.csv        2         0       1.625   400.0        384.4         20.0     100.0

      Outside pieces in stroke.csv
      rower       counted  left out  duration s  peak N  impulse N·s  strokes/min
      stroke.csv        1         0       1.625   400.0        384.4            -

      """
    expect_pieces("--min-strokes 2", "bow.csv stroke.csv", expected)
  })
}

test "files on the same clock share their pieces" with scenarios {
  with_tool(() => {
    write_two_oars()
    expected = """
      Piece 1: 0.250 to 3.500 s
      rower       counted  left out  duration s  peak N  impulse N·s  strokes/min  % of top
      bow.csv           2         0       1.250   200.0        168.8         20.0      43.9
      stroke.csv        2         0       1.625   400.0        384.4         20.0     100.0

      Piece 2: 18.250 to 20.500 s
      rower       counted  left out  duration s  peak N  impulse N·s  strokes/min  % of top
      bow.csv           2         0       1.250   200.0        168.8         30.0      43.9
      stroke.csv        1         0       1.625   400.0        384.4            -     100.0

      """
    expect_pieces("--min-strokes 2 --same-clock", "bow.csv stroke.csv", expected)
  })
}

test "on the same clock a rower's files make one rower, but no cycle spans two" with scenarios {
  with_tool(() => {
    write_crew("one.csv", [("Ann", "0 200 0 200 0"), ("Bo", "0 400 0 0 0")])
    write_lines("two.csv", "time,rower,force 5,ANN,0 6,ANN,0 7,ANN,400 8,ANN,0")
    expected = """
      Piece 1: 0.250 to 6.250 s
      rower  counted  left out  duration s  peak N  impulse N·s  strokes/min  % of top
      Ann          3         0       1.375   266.7        240.6         30.0      62.6
      Bo           1         0       1.625   400.0        384.4            -     100.0

      """
    expect_pieces("--min-strokes 3 --same-clock", "one.csv two.csv", expected)
  })
}

test "a file may have no piece, or no stroke at all" with scenarios {
  with_tool(() => {
    write_forces("a.csv", "0 200 0 200 0 200 0 200 0")
    write_forces("b.csv", "0 0 0")
    expected = """
      No pieces in a.csv

      Outside pieces in a.csv
      rower  counted  left out  duration s  peak N  impulse N·s  strokes/min
      a.csv        4         0       1.250   200.0        168.8         30.0

      No pieces in b.csv

      """
    expect_pieces("", "a.csv b.csv", expected)
  })
}

test "a file's rowers have the order and spelling of the averages" with scenarios {
  with_tool(() => {
    write_crew("a.csv", [("Ann", "0"), ("Bo", "0"), ("Cy", "0")])
    write_crew("b.csv", [("Di", "0 0 0"), ("CY", "0 400 0"), ("ann", "0 200 0")])
    expected = """
      No pieces in a.csv

      Piece 1 in b.csv: 0.250 to 0.500 s
      rower  counted  left out  duration s  peak N  impulse N·s  strokes/min  % of top
      Ann          1         0       1.250   200.0        168.8            -      43.9
      Cy           1         0       1.625   400.0        384.4            -     100.0
      Di           0         0           -       -            -            -         -

      """
    expect_pieces("--min-strokes 1", "a.csv b.csv", expected)
  })
}

test "--pieces or --same-clock given twice is the same as once" with scenarios {
  with_tool(() => {
    write_forces("a.csv", "0 0")
    expect_pieces("--pieces --same-clock --same-clock", "a.csv", "No pieces\n")
  })
}
