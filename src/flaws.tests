import ./fixtures { curve_of }
import ./pulls { find_pulls }

fn breaks_of(readings: Str) -> List<List<Flaw>> {
  curve = curve_of(readings)
  find_pulls(curve.samples, fixtures.thresholds).map(pull => find_breaks(curve.samples, pull, 1))
}

test "a pull that reaches an end of the recording is cut off" {
  expect breaks_of("5 0 5 0 5 3") == [[:cut_by_start], [], [:cut_by_end]]
}

test "a recording that starts between the thresholds may be in the middle of a pull" {
  expect breaks_of("3 5 0") == [[:cut_by_start]]
  expect breaks_of("3 0 3 5 0") == [[]]
}

test "a gap spoils a pull from its lead-in to its fall" {
  expect breaks_of("0 _ 3 5 0") == [[:gaps([Gap { from: 0, to: 2 }])]]
  expect breaks_of("0 _ 5 0") == [[:gaps([Gap { from: 0, to: 2 }])]]
  expect breaks_of("0 5 _ _ 5 0") == [[:gaps([Gap { from: 1, to: 4 }])]]
  expect breaks_of("0 5 _ 0") == [[:gaps([Gap { from: 1, to: 3 }])]]
}

test "a gap between pulls spoils neither" { expect breaks_of("0 5 0 _ 0 5 0") == [[], []] }

test "a pull can have every kind of break" {
  expect breaks_of("5 _ 5 _ 5")
    == [[:cut_by_start, :gaps([Gap { from: 0, to: 2 }, Gap { from: 2, to: 4 }]), :cut_by_end]]
}
