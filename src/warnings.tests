import ./fixtures { curve_of, samples_at }

test "a step of up to three quarters of a period is short" {
  expect rate_looks_too_low(samples_at([0, 0.0075]), 100)
  expect not rate_looks_too_low(samples_at([0, 0.007501]), 100)
  expect rate_looks_too_low(samples_at([0, 0.06]), 12.5)
  expect not rate_looks_too_low(samples_at([0, 0.060001]), 12.5)
}

test "a rate looks too low only if more than half of the steps are short, gaps included" {
  expect rate_looks_too_low(samples_at([0, 0.5, 900, 900.5]), 1)
  expect not rate_looks_too_low(samples_at([0, 0.5, 900, 900.5, 901.5]), 1)
  expect not rate_looks_too_low(samples_at([7]), 1)
  expect not rate_looks_too_low([], 1)
}

test "a sensor may lack a force for 1.5 periods at either end, and not a microsecond more" {
  (edge, warned_at): (Timestamp, Timestamp?) =
    each((0.12, none), (0.120001, 0), (1_000_000_000_000, 0))
  var curve = Curve()
  expect curve.add(-edge, none) and curve.add(0, 5) and curve.add(edge, none)
  expect no_force_before(curve, 12.5) == warned_at and no_force_after(curve, 12.5) == warned_at
}

test "more than half of the samples have to be followed by a gap" {
  expect find_warnings(curve_of("0 _ 0 _ 0"), 2, 1) == [:mostly_gaps]
  expect find_warnings(curve_of("0 _ 0 _ 0 0"), 2, 1) == []
}

test "the warnings about a sensor come last, with its late start first" {
  var curve = Curve()
  expect curve.add(-2, none) and curve.add(0, 5) and curve.add(0.5, 5) and curve.add(3, none)
  expect find_warnings(curve, 0, 1) == [:rate_too_low, :no_force_before(0), :no_force_after(0.5)]
}
