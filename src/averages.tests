test "only the strokes that count are averaged" {
  found = Averages.of([
    :left_out(0, [:cut_by_start]),
    :counted(Measurement { start: 1, end: 2, peak: 300, impulse: 10 }, none),
    :counted(Measurement { start: 4, end: 4.5, peak: 400, impulse: 20 }, 3),
    :left_out(7, [:cut_by_end]),
  ])

  expect found == Averages {
    duration: Mean { total: 1_500_000, count: 2 },
    peak: Mean { total: 700_000_000, count: 2 },
    impulse: Mean { total: 30, count: 2 },
    cycle: Mean { total: 3_000_000, count: 1 },
  }
}

test "there may be nothing to average" {
  empty = Mean { total: 0, count: 0 }
  expect Averages.of([:left_out(0, [:cut_by_start])])
    == Averages { duration: empty, peak: empty, impulse: empty, cycle: empty }
}
