// Times, forces and rates at their limits, through to the printed averages.
import server/scenarios { run_command }
import ./harness { is_stroke_row, single_spaced, with_tool, write_forces }
import /src/samples { Seconds }

// Returns the rows of figures, with single spaces, for forces that are `step` apart from `start`.
fn figures_for(settings: Str, start: Seconds, step: Seconds, forces: [Int]) -> List<Text> {
  write_forces("a.csv", forces.map(force => "{force}").join(" "), start, step)
  outcome = run_command("{settings} a.csv")
  expect outcome.exit_code == 0 and outcome.stderr == ""
  rows = outcome.stdout.lines().filter(line => is_stroke_row(line) or line.starts_with("a.csv "))
  rows.map(single_spaced)
}

const most = 1_000_000_000

// The figures in the next three tests were worked out separately, in exact fractions.
test "the largest forces are measured, at the earliest time and the slowest rate" with scenarios {
  with_tool(() => {
    settings = "--low 0 --high 999999999.999999 --rate 0.000001"
    forces = [-most, most, most, -most, most, -most]
    expect figures_for(settings, -1_000_000_000_000, 1_500_000, forces) == [
      "1 -999998500000.000 - - - - left out: too long, at 2250000.000 s",
      "2 -999994000000.000 - - - - left out: too long, at 750000.000 s",
      "a.csv 0 2 - - - -",
    ]

    expect figures_for(settings, -1_000_000_000_000, 3, forces) == [
      "1 -999999999997.000 4.500 1000000000.0 3750001000.0 -",
      "2 -999999999988.000 1.500 1000000000.0 750001000.0 6.7",
      "a.csv 2 0 3.000 1000000000.0 2250001000.0 6.7",
    ]
  })
}

test "the most negative forces are measured, at the latest time" with scenarios {
  with_tool(() => {
    settings = "--low=-999999999.999999 --high=-999999999.5 --rate 0.000001"
    forces = [-most, 1 - most, 1 - most, -most, 1 - most, -most]
    expect figures_for(settings, 999_992_500_000, 1_500_000, forces) == [
      "1 999994000000.000 - - - - left out: too long, at 3749998.500 s",
      "2 999998500000.000 - - - - left out: too long, at 2249998.500 s",
      "a.csv 0 2 - - - -",
    ]

    expect figures_for(settings, 999_999_999_990, 2, forces) == [
      "1 999999999991.000 5.000 -999999999.0 -4999997996.3 -",
      "2 999999999997.000 3.000 -999999999.0 -2999997998.3 10.0",
      "a.csv 2 0 4.000 -999999999.0 -3999997997.3 10.0",
    ]
  })
}

test "the widest thresholds are crossed, even by samples a microsecond apart" with scenarios {
  with_tool(() => {
    settings = "--low=-999999999.999999 --high 999999999.999999 --rate 1500000"
    forces = [-most, most, most, -most, most, -most]
    expect figures_for(settings, 999_999_999_999.999995, 0.000001, forces) == [
      "1 1000000000000.000 - - - - left out: too short, at 0.000 s",
      "2 1000000000000.000 - - - - left out: too short, at 0.000 s",
      "a.csv 0 2 - - - -",
    ]

    expect figures_for(settings.replace("1500000", "10"), 999_999_999_999.5, 0.1, forces) == [
      "1 999999999999.600 0.200 1000000000.0 100001000.0 -",
      "2 999999999999.900 0.100 1000000000.0 1000.0 200.0",
      "a.csv 2 0 0.150 1000000000.0 50001000.0 200.0",
    ]
  })
}

test "the longest gap is listed, at the fastest rate" with scenarios {
  with_tool(() => {
    settings = "--low 0 --high 1 --rate 9223372036854.775807"
    expect figures_for(settings, -1_000_000_000_000, 2_000_000_000_000, [most, -most]) == [
      "1 -1000000000000.000 - - - - left out: cut off by the start of the recording; "
        + "gap from -1000000000000.000 to 1000000000000.000 s",
      "a.csv 0 1 - - - -",
    ]
  })
}
