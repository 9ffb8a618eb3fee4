// Strokes per minute: first rests, and then --base.
import server/scenarios { CommandResult, run_command }
import ./harness { high_100_low_50, with_tool, write_crew, write_forces }

test "a rest is no part of any stroke rate" with scenarios {
  with_tool(() => {
    write_forces("a.csv", "0 200 0 200 0 200 {"0 ".repeat(14)} 200 0 200 0")
    expected = """
      a.csv: 24 samples, 0 gaps
      stroke  start s  duration s  peak N  impulse N·s  strokes/min
           1    0.500       1.250   200.0        168.8            -
           2    2.500       1.250   200.0        168.8         30.0
           3    4.500       1.250   200.0        168.8         30.0
           4   19.500       1.250   200.0        168.8            -
           5   21.500       1.250   200.0        168.8         30.0

      Averages
      rower  counted  left out  duration s  peak N  impulse N·s  strokes/min
      a.csv        5         0       1.250   200.0        168.8         30.0

      """
    expect run_command("{high_100_low_50} --rate 1 a.csv") == CommandResult { stdout: expected }
  })
}

test "a cycle of exactly 10 seconds counts, and a longer one doesn't" with scenarios {
  with_tool(() => {
    idle = "0 ".repeat(9)
    write_forces("a.csv", "0 200 {idle} 200 {idle} 199.6 0")
    expected = """
      a.csv: 23 samples, 0 gaps
      stroke  start s  duration s  peak N  impulse N·s  strokes/min
           1    0.500       1.250   200.0        168.8            -
           2   10.500       1.250   200.0        168.8          6.0
           3   20.501       1.248   199.6        168.3            -

      Averages
      rower  counted  left out  duration s  peak N  impulse N·s  strokes/min
      a.csv        3         0       1.249   199.9        168.6          6.0

      """
    expect run_command("{high_100_low_50} --rate 1 a.csv") == CommandResult { stdout: expected }
  })
}

test "each rower's rests are their own" with scenarios {
  with_tool(() => {
    write_crew("pair.csv", [
      ("Ann", "0 200 0 0 0 0 0 0 0 0 0 0 0 400 0"),
      ("Bo", "0 200 0 0 0 200 0 0 0 200 0 0 0 200 0"),
    ])
    expected = """
      Ann in pair.csv: 15 samples, 0 gaps
      stroke  start s  duration s  peak N  impulse N·s  strokes/min
           1    0.500       1.250   200.0        168.8            -
           2   12.250       1.625   400.0        384.4            -

      Bo in pair.csv: 15 samples, 0 gaps
      stroke  start s  duration s  peak N  impulse N·s  strokes/min
           1    0.500       1.250   200.0        168.8            -
           2    4.500       1.250   200.0        168.8         15.0
           3    8.500       1.250   200.0        168.8         15.0
           4   12.500       1.250   200.0        168.8         15.0

      Averages
      rower  counted  left out  duration s  peak N  impulse N·s  strokes/min
      Ann          2         0       1.438   300.0        276.6            -
      Bo           4         0       1.250   200.0        168.8         15.0

      """
    expect run_command("{high_100_low_50} --rate 1 pair.csv") == CommandResult { stdout: expected }
  })
}

const uneven_forces = "0 200 0 0 200 0 200 0 0 0 200 0 200 0 200 0"

test "--base times each stroke's rate over several strokes" with scenarios {
  with_tool(() => {
    write_forces("a.csv", uneven_forces)
    expected = """
      a.csv: 16 samples, 0 gaps
      stroke  start s  duration s  peak N  impulse N·s  strokes/min
           1    0.500       1.250   200.0        168.8            -
           2    3.500       1.250   200.0        168.8         20.0
           3    5.500       1.250   200.0        168.8         24.0
           4    9.500       1.250   200.0        168.8         20.0
           5   11.500       1.250   200.0        168.8         22.5
           6   13.500       1.250   200.0        168.8         22.5

      Averages
      rower  counted  left out  duration s  peak N  impulse N·s  strokes/min
      a.csv        6         0       1.250   200.0        168.8         23.1

      """
    expect run_command("{high_100_low_50} --rate 1 --base 3 a.csv")
      == CommandResult { stdout: expected }
  })
}

test "a base of 1 is the same as none" with scenarios {
  with_tool(() => {
    write_forces("a.csv", uneven_forces)
    expected = """
      a.csv: 16 samples, 0 gaps
      stroke  start s  duration s  peak N  impulse N·s  strokes/min
           1    0.500       1.250   200.0        168.8            -
           2    3.500       1.250   200.0        168.8         20.0
           3    5.500       1.250   200.0        168.8         30.0
           4    9.500       1.250   200.0        168.8         15.0
           5   11.500       1.250   200.0        168.8         30.0
           6   13.500       1.250   200.0        168.8         30.0

      Averages
      rower  counted  left out  duration s  peak N  impulse N·s  strokes/min
      a.csv        6         0       1.250   200.0        168.8         23.1

      """
    expect run_command("{high_100_low_50} --rate 1 {each("--base 1 a.csv", "a.csv")}")
      == CommandResult { stdout: expected }
  })
}

test "a base may be more than the strokes, and one that's left out has no rate" with scenarios {
  with_tool(() => {
    write_forces("a.csv", "-250 250 0 0 200 0 0 0 200 0 0 200 0 0 200 0 0 200")
    expected = """
      a.csv: 18 samples, 0 gaps
      stroke  start s  duration s  peak N  impulse N·s  strokes/min
           1    0.700       1.100   250.0        172.5            -
           2    3.500       1.250   200.0        168.8         21.4
           3    7.500       1.250   200.0        168.8         17.6
           4   10.500       1.250   200.0        168.8         18.4
           5   13.500       1.250   200.0        168.8         18.8
           6   17.000           -       -            -            -  left out: cut off by the end of the recording

      Averages
      rower  counted  left out  duration s  peak N  impulse N·s  strokes/min
      a.csv        5         1       1.220   210.0        169.5         18.8

      """
    expect run_command("{high_100_low_50} --rate 1 --base 10 a.csv")
      == CommandResult { stdout: expected }
  })
}

test "a base goes back in the rower's own table, and leaves the pieces alone" with scenarios {
  with_tool(() => {
    write_crew("pair.csv", [
      ("Ann", "0 400 0 400 0 0 0 400 0 400 0 0 400 0"),
      ("Bo", "0 0 200 0 0 300 0 200 0 0 0 500 0 0"),
    ])
    expected = """
      Ann in pair.csv: 14 samples, 0 gaps
      stroke  start s  duration s  peak N  impulse N·s  strokes/min
           1    0.250       1.625   400.0        384.4            -
           2    2.250       1.625   400.0        384.4         30.0
           3    6.250       1.625   400.0        384.4         20.0
           4    8.250       1.625   400.0        384.4         20.0
           5   11.250       1.625   400.0        384.4         24.0

      Bo in pair.csv: 14 samples, 0 gaps
      stroke  start s  duration s  peak N  impulse N·s  strokes/min
           1    1.500       1.250   200.0        168.8            -
           2    4.333       1.500   300.0        279.2         21.2
           3    6.500       1.250   200.0        168.8         24.0
           4   10.200       1.700   500.0        487.5         20.5

      Averages
      rower  counted  left out  duration s  peak N  impulse N·s  strokes/min
      Ann          5         0       1.625   400.0        384.4         21.8
      Bo           4         0       1.425   300.0        276.0         20.7

      Piece 1 in pair.csv: 0.250 to 11.250 s
      rower  counted  left out  duration s  peak N  impulse N·s  strokes/min  % of top
      Ann          5         0       1.625   400.0        384.4         21.8     100.0
      Bo           4         0       1.425   300.0        276.0         20.7      71.8

      """
    expect run_command("{high_100_low_50} --rate 1 --base 2 --pieces --min-strokes 3 pair.csv")
      == CommandResult { stdout: expected }
  })
}

test "the help describes --base" with scenarios {
  with_tool(() => { expect run_command("--help").stdout.contains("--base N  ") })
}
