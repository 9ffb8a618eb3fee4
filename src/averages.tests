import ./measure { Measurement, newton_second }

test "only the strokes that count are averaged" {
  found = Averages.of([
    :left_out(0, [:cut_by_start]),
    :counted(Measurement { start: 1, end: 2, peak: 300, impulse: 10 }, none),
    :counted(Measurement { start: 4, end: 4.5, peak: 400, impulse: 20 }, 3),
    :left_out(7, [:cut_by_end]),
  ])

  expect found == Averages {
    duration: Mean.of([1_000_000, 500_000]),
    peak: Mean.of([300_000_000, 400_000_000]),
    impulse: Mean.of([10, 20]),
    cycle: Mean.of([3_000_000]),
  }
}

test "there may be nothing to average" {
  empty = Mean.of([])
  expect Averages.of([:left_out(0, [:cut_by_start])])
    == Averages { duration: empty, peak: empty, impulse: empty, cycle: empty }
}

// No file gives such a stroke, since a pull of over 5 seconds is left out. But the type of a stroke
// allows any impulse that can be measured, and `Averages.of` has to be exact for all of them.
test "the largest impulses can be averaged, though their total is beyond 128 bits" {
  sign = each(1, -1)
  impulse = i128(sign) * 1_999_999_999_998 * 1_000_000_000 * newton_second
  found = Measurement { start: -1_000_000_000_000, end: 1_000_000_000_000, peak: 1, impulse }

  mean = Averages.of(List.filled(50_000, Stroke.counted(found, none))).impulse
  expect (mean.floor, mean.remainder, mean.count) == (impulse, 0, 50_000)
}
