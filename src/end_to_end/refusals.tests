// What's refused: a file that can't be used exits with 1, and a wrong command line with 2.
import server/scenarios { CommandResult, run_command }
import ./harness { high_100_low_50, high_4_low_2, with_tool, write_crew, write_forces, write_lines }

test "if any file can't be read, there's no report" with scenarios {
  with_tool(() => {
    write_crew("a.csv", [("Ann", "0 5 0")])
    write_crew("b.csv", [("Bo", "0 oops 0")])
    expect run_command("{high_4_low_2} --rate 1 a.csv b.csv") == CommandResult {
      exit_code: 1,
      stderr: "strokes: b.csv: line 3: the force has to be a number of newtons, from -1e9 to 1e9\n",
    }

    expect run_command("{high_4_low_2} --rate 1 a.csv c.csv")
      == CommandResult { exit_code: 1, stderr: "strokes: c.csv: no such file or folder\n" }
  })
}

test "a bad force in the second file is refused, with no report for the first" with scenarios {
  with_tool(() => {
    write_forces("a.csv", "0 200 0")
    write_forces("b.csv", "0 oops 0")
    expect run_command("{high_100_low_50} --rate 1 a.csv b.csv") == CommandResult {
      exit_code: 1,
      stderr: "strokes: b.csv: line 3: the force has to be a number of newtons, from -1e9 to 1e9\n",
    }
  })
}

test "a rower's time that repeats is refused, even in a row with no force" with scenarios {
  with_tool(() => {
    write_lines("a.csv", "time,rower,force 2,Ann,0 1,Bo,0 2,Ann,")
    problem = "the time isn't later than that of the reading before it for Ann"
    expect run_command("{high_100_low_50} --rate 1 a.csv")
      == CommandResult { exit_code: 1, stderr: "strokes: a.csv: line 4: {problem}\n" }
  })
}

test "a file can't be counted twice" with scenarios {
  with_tool(() => {
    write_crew("a.csv", [("Ann", "0 5 0")])
    expect run_command("{high_4_low_2} --rate 1 a.csv ./a.csv")
      == CommandResult { exit_code: 1, stderr: "strokes: ./a.csv: this file was given twice\n" }

    write_crew("b.csv", [("Bo", "0 5 0")])
    expect run_command("{high_4_low_2} --rate 1 a.csv b.csv a.csv")
      == CommandResult { exit_code: 1, stderr: "strokes: a.csv: this file was given twice\n" }
  })
}

test "a file with no rower column can't be counted twice under two paths" with scenarios {
  with_tool(() => {
    write_forces("a.csv", "0 200 0")
    expect run_command("{high_100_low_50} --rate 1 a.csv ./a.csv")
      == CommandResult { exit_code: 1, stderr: "strokes: ./a.csv: this file was given twice\n" }
  })
}

test "a wrong command line is refused" with scenarios {
  (arguments, message) = each(
    ("--low 4 --high 4 --rate 1 a.csv", "--low has to be below --high"),
    ("--high 100 --low 100 --rate 1 a.csv", "--low has to be below --high"),
    ("--low 5 --high 4 --rate 1 a.csv", "--low has to be below --high"),
    ("--low 2 --high 4 --rate 0 a.csv", "--rate: has to be above 0"),
    ("--low 2 --high 4.0000001 --rate 1 a.csv", "--high"),
    ("--low 2 --high 1000000001 --rate 1 a.csv", "--high"),
    ("--low 2 --high 4 a.csv", "--rate is needed"),
    ("--low 2 --high 4 --rate 1", "FILE"),
    ("{high_100_low_50} --rate 1 --same-clock a.csv", "--same-clock needs --pieces"),
    ("{high_4_low_2} --rate 1 --min-strokes 5 a.csv", "--min-strokes needs --pieces"),
    (
      "{high_4_low_2} --rate 1 --pieces --min-strokes 0 a.csv",
      "--min-strokes: has to be from 1 to 1000",
    ),
    (
      "{high_4_low_2} --rate 1 --pieces --min-strokes 1001 a.csv",
      "--min-strokes: has to be from 1 to 1000",
    ),
    ("{high_100_low_50} --rate 1 --base 0 a.csv", "--base: has to be from 1 to 10"),
    ("{high_100_low_50} --rate 1 --base 11 a.csv", "--base: has to be from 1 to 10"),
    ("{high_4_low_2} --rate 1 --base -1 a.csv", "--base"),
    ("{high_4_low_2} --rate 1 --base 2.5 a.csv", "--base"),
    ("{high_4_low_2} --rate 1 --base three a.csv", "--base"),
    ("{high_4_low_2} --rate 1 a.csv --base", "--base"),
    ("{high_100_low_50} --rate 1 --high 300 a.csv", "--high was given twice"),
    ("{high_100_low_50} --rate 1 --base 2 --base=2 a.csv", "--base was given twice"),
  )

  with_tool(() => {
    outcome = run_command(arguments)
    expect outcome.exit_code == 2 and outcome.stdout == ""
    expect outcome.stderr.contains(message)
  })
}

test "an option with a value can't be given twice, even with the same one" with scenarios {
  (name, first, other) = each(
    ("--high", "100", "300"),
    ("--low", "50", "60"),
    ("--rate", "1", "2"),
    ("--base", "2", "3"),
    ("--min-strokes", "5", "6"),
  )

  again = "{name}{each(" ", "=")}{each(first, other)}"
  once = "{high_100_low_50} --rate 1 --base 2 --pieces --min-strokes 5"
  with_tool(() => {
    for path in ["a.csv", "b.csv"] { write_forces(path, "0 200 0") }
    expect run_command("{once} a.csv b.csv").exit_code == 0
    for rest in ["{again} a.csv", "a.csv {again} b.csv"] {
      outcome = run_command("{once} {rest}")
      expect outcome.exit_code == 2 and outcome.stdout == ""
      expect outcome.stderr.contains("{name} was given twice")
    }
  })
}
