import ./fixtures { curve_of }
import ./pulls { find_pulls }

fn measure_first(samples: [Sample]) -> Measurement {
  measure(samples, fixtures.thresholds, find_pulls(samples, fixtures.thresholds)[0])
}

test "a pull is measured between its two crossings" {
  // The trapezoids are 6 N for 0.5 s, 10 N for 1 s twice, and 5 N for 0.75 s, or 26.75 N·s.
  found = measure_first(curve_of("0 8 12 8 0").samples)
  expect found == Measurement { start: 0.5, end: 3.75, peak: 12, impulse: newton_second * 107 / 4 }
  expect found.duration() == 3.25
}

test "a sample that's on a threshold is the crossing, and the lead-in adds no area" {
  expect measure_first(curve_of("0 3 4 6 2 0").samples)
    == Measurement { start: 2, end: 4, peak: 6, impulse: newton_second * 9 }
}

test "each trapezoid is as wide as its own step" {
  found = measure_first([
    Sample { time: -1, force: 0 },
    Sample { time: 0.2, force: 8 },
    Sample { time: 1, force: 12 },
    Sample { time: 2.4, force: -8 },
  ])

  // 6 N for 0.6 s, 10 N for 0.8 s and 7 N for 0.7 s make 16.5 N·s.
  expect found == Measurement { start: -0.4, end: 1.7, peak: 12, impulse: newton_second * 33 / 2 }
}

test "the largest force for the longest time doesn't overflow" {
  found = measure_first([
    Sample { time: -1_000_000_000_000, force: -1_000_000_000 },
    Sample { time: -999_999_999_999, force: 1_000_000_000 },
    Sample { time: 999_999_999_999, force: 1_000_000_000 },
    Sample { time: 1_000_000_000_000, force: -1_000_000_000 },
  ])

  expect found.impulse / newton_second / 1_000_000_000 == 1_999_999_999_998
}
