// Which strokes count, and what the report says of those that don't.
import server/scenarios { CommandResult, run_command }
import ./harness { high_100_low_50, high_4_low_2, with_tool, write_crew, write_forces, write_lines }

test "the report has each stroke's figures, or its reason" with scenarios {
  with_tool(() => {
    write_crew("a.csv", [("Ann", "9 0 8 12 8 0 4 6 2 0 9 _ 9 0 9 _ 9 _ 9")])
    expected = """
      Ann in a.csv: 16 samples, 3 gaps
      stroke  start s  duration s  peak N  impulse N·s  strokes/min
           1    0.000           -       -            -            -  left out: cut off by the start of the recording
           2    1.500       3.250    12.0         26.8            -
           3    6.000       2.000     6.0          9.0         13.3
           4   10.000           -       -            -            -  left out: gap from 10.000 to 12.000 s
           5   14.000           -       -            -            -  left out: 2 gaps between 14.000 and 18.000 s; cut off by the end of the recording

      Averages
      rower  counted  left out  duration s  peak N  impulse N·s  strokes/min
      Ann          2         3       2.625     9.0         17.9         13.3

      """
    expect run_command("{high_4_low_2} --rate 1 a.csv") == CommandResult { stdout: expected }
  })
}

test "a reading on a threshold, or between the two, neither begins nor ends a pull" with scenarios {
  with_tool(() => {
    write_lines(
      "a.csv",
      "time,force 0,70 1,200 2,0 3,100 4,0 5,200 6,50 7,200 8,0 9,60 10,40 11,60 12,0 "
        + "13,200 14, 15,200 16, 17,200",
    )
    expected = """
      a.csv: 16 samples, 2 gaps
      stroke  start s  duration s  peak N  impulse N·s  strokes/min
           1    1.000           -       -            -            -  left out: cut off by the start of the recording
           2    4.500       3.250   200.0        418.8            -
           3   13.000           -       -            -            -  left out: 2 gaps between 13.000 and 17.000 s; cut off by the end of the recording

      Averages
      rower  counted  left out  duration s  peak N  impulse N·s  strokes/min
      a.csv        1         2       3.250   200.0        418.8            -

      """
    expect run_command("{high_100_low_50} --rate 1 a.csv") == CommandResult { stdout: expected }
  })
}

test "a stuck sensor is in no average or rate, but helps to make a piece" with scenarios {
  with_tool(() => {
    stuck = "200 ".repeat(6)
    write_forces("a.csv", "0 200 0 200 0 200 0 {stuck} 0 200 0 200 0 0 200 0 {stuck} 200")
    expected = """
      a.csv: 28 samples, 0 gaps
      stroke  start s  duration s  peak N  impulse N·s  strokes/min
           1    0.500       1.250   200.0        168.8            -
           2    2.500       1.250   200.0        168.8         30.0
           3    4.500       1.250   200.0        168.8         30.0
           4    7.000           -       -            -            -  left out: too long, at 6.250 s
           5   13.500       1.250   200.0        168.8            -
           6   15.500       1.250   200.0        168.8         30.0
           7   18.500       1.250   200.0        168.8         24.0
           8   21.000           -       -            -            -  left out: cut off by the end of the recording

      Averages
      rower  counted  left out  duration s  peak N  impulse N·s  strokes/min
      a.csv        6         2       1.250   200.0        168.8         26.7

      Piece 1 in a.csv: 0.500 to 21.000 s
      rower  counted  left out  duration s  peak N  impulse N·s  strokes/min  % of top
      a.csv        6         2       1.250   200.0        168.8         26.7     100.0

      """
    expect run_command("{high_100_low_50} --rate 1 --base 3 --pieces --min-strokes 5 a.csv")
      == CommandResult { stdout: expected }
  })
}

test "a pull of exactly 5 seconds counts, and a long one with a gap has just that reason"
    with scenarios {
  with_tool(() => {
    write_forces(
      "a.csv",
      "0 200 200 200 200 200 -100 0 200 200 200 200 200 -99.9 0 200 200 200 NaN 200 200 200 0",
    )
    expected = """
      a.csv: 22 samples, 1 gap
      stroke  start s  duration s  peak N  impulse N·s  strokes/min
           1    0.500       5.000   200.0        937.5            -
           2    8.000           -       -            -            -  left out: too long, at 5.000 s
           3   15.000           -       -            -            -  left out: gap from 17.000 to 19.000 s

      Averages
      rower  counted  left out  duration s  peak N  impulse N·s  strokes/min
      a.csv        1         2       5.000   200.0        937.5            -

      """
    expect run_command("{high_100_low_50} --rate 1 a.csv") == CommandResult { stdout: expected }
  })
}

test "a knock of the oar is in no average or rate" with scenarios {
  with_tool(() => {
    write_lines(
      "a.csv",
      "time,force 0,0 0.5,400 1,0 1.5,0 2,0 2.5,400 3,0 3.48,0 3.5,120 3.52,0 "
        + "4,0 4.5,400 5,0 5.5,0 6,0 6.5,400 7,0",
    )
    expected = """
      a.csv: 17 samples, 0 gaps
      stroke  start s  duration s  peak N  impulse N·s  strokes/min
           1    0.125       0.813   400.0        192.2            -
           2    2.125       0.813   400.0        192.2         30.0
           3    3.500           -       -            -            -  left out: too short, at 0.015 s
           4    4.125       0.813   400.0        192.2            -
           5    6.125       0.813   400.0        192.2         30.0

      Averages
      rower  counted  left out  duration s  peak N  impulse N·s  strokes/min
      a.csv        4         1       0.813   400.0        192.2         30.0

      """
    expect run_command("{high_100_low_50} --rate 2 a.csv") == CommandResult { stdout: expected }
  })
}

test "a pull of exactly 0.1 seconds counts, and a shorter one doesn't" with scenarios {
  with_tool(() => {
    write_lines(
      "a.csv",
      "time,force 0,0 0.1,200 0.2,-100 0.3,0 0.4,200 0.5,-100.01 0.6,0 0.7,120 0.8,0",
    )
    expected = """
      a.csv: 9 samples, 0 gaps
      stroke  start s  duration s  peak N  impulse N·s  strokes/min
           1    0.050       0.100   200.0         13.8            -
           2    0.400           -       -            -            -  left out: too short, at 0.100 s
           3    0.700           -       -            -            -  left out: too short, at 0.075 s

      Averages
      rower  counted  left out  duration s  peak N  impulse N·s  strokes/min
      a.csv        1         2       0.100   200.0         13.8            -

      """
    expect run_command("{high_100_low_50} --rate 10 a.csv") == CommandResult { stdout: expected }
  })
}
