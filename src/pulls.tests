import ./fixtures { curve_of }

// Returns each pull's rise and fall.
fn spans(readings: Str) -> List<(Int, Int)> {
  found = find_pulls(curve_of(readings).samples, fixtures.thresholds)
  found.map(pull => (Int(pull.rise), Int(pull.fall)))
}

test "a pull runs from above the high threshold to below the low one" {
  expect spans("0 3 5 9 3 1 0 6 0") == [(2, 5), (7, 8)]
}

test "noise around either threshold doesn't split a pull" {
  expect spans("0 5 3 5 3 5 0") == [(1, 6)]
  expect spans("1 3 1 5 1 3 1 3 1") == [(3, 4)]
}

test "touching a threshold isn't crossing it" {
  expect spans("0 4 0") == []
  expect spans("0 5 2 5 0") == [(1, 4)]
}

test "a pull may reach either end of the samples" {
  expect spans("") == []
  expect spans("5") == [(0, 1)]
  expect spans("5 0 5 3") == [(0, 1), (2, 4)]
}
