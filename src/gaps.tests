fn samples_at(times: [Timestamp]) -> List<Sample> { times.map(time => Sample { time, force: 0 }) }

fn gaps_among(times: [Timestamp], rate: SamplingRate) -> List<Gap> {
  find_gaps(samples_at(times), 0, times.size - 1, rate)
}

test "a step of up to one and a half periods is jitter, and a longer one is a gap" {
  expect gaps_among([0, 0.015, 0.016], 100) == []
  expect gaps_among([0, 0.015001], 100) == [Gap { from: 0, to: 0.015001 }]
  expect gaps_among([0, 0.12], 12.5) == []
  expect gaps_among([0, 0.120001], 12.5).size == 1
}

test "every gap is listed, even of one sample" {
  expect gaps_among([0, 0.1, 0.3, 0.4, 9], 10)
    == [Gap { from: 0.1, to: 0.3 }, Gap { from: 0.4, to: 9 }]
}

test "a gap needs two samples" {
  expect gaps_among([], 10) == []
  expect gaps_among([7], 10) == []
}

test "the longest step at a huge rate doesn't overflow" {
  expect gaps_among([-1_000_000_000_000, 1_000_000_000_000], 9_000_000_000_000).size == 1
}

test "a step of up to three quarters of a period is short" {
  expect rate_looks_too_low(samples_at([0, 0.0075]), 100)
  expect not rate_looks_too_low(samples_at([0, 0.007501]), 100)
  expect rate_looks_too_low(samples_at([0, 0.06]), 12.5)
  expect not rate_looks_too_low(samples_at([0, 0.060001]), 12.5)
}

test "a rate looks too low only if more than half of the steps are short, gaps included" {
  expect rate_looks_too_low(samples_at([0, 0.5, 900, 900.5]), 1)
  expect not rate_looks_too_low(samples_at([0, 0.5, 900, 900.5, 901.5]), 1)
  expect not rate_looks_too_low(samples_at([7]), 1)
  expect not rate_looks_too_low([], 1)
}

test "a sensor may lack a force for 1.5 periods at either end, and not a microsecond more" {
  (edge, warned_at): (Timestamp, Timestamp?) =
    each((0.12, none), (0.120001, 0), (1_000_000_000_000, 0))
  var curve = Curve()
  expect curve.add(-edge, none) and curve.add(0, 5) and curve.add(edge, none)
  expect no_force_before(curve, 12.5) == warned_at and no_force_after(curve, 12.5) == warned_at
}
