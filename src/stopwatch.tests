import ./figures
import ./fixtures { curve_of }
import ./strokes { Settings, find_strokes }

// Gives each stroke's rate as the report shows it.
fn rates(readings: Str, base: Base) -> Text {
  found = find_strokes(curve_of(readings), Settings { thresholds: fixtures.thresholds, rate: 1 })
  List.filled_by(found.size, at => figures.per_minute(mean_cycle(found, at, base))).join(" ")
}

test "a rate goes back as many rows as the base, or to the first" {
  readings = "0 8 0 0 8 0 8 0 0 0 8 0 8 0"
  expect rates(readings, 1) == "- 20.0 30.0 15.0 30.0"
  expect rates(readings, 3) == "- 20.0 24.0 20.0 22.5"
  expect rates(readings, 10) == "- 20.0 24.0 20.0 21.8"
}

test "the highest base goes back ten rows, and not eleven" {
  expect rates("0 8 0 0 0 {"8 0 ".repeat(11)}", 10).ends_with(" 27.0 27.3 30.0")
}

test "the timing starts again after a gap" {
  expect rates("0 8 0 8 0 _ 0 8 0 8 0 0 8 0", 3) == "- 30.0 - 30.0 24.0"
}

test "the timing starts again after a rest" {
  expect rates("0 8 0 8 {"0 ".repeat(16)} 8 0 8 0 0 8 0", 3) == "- 30.0 - 30.0 24.0"
}

test "no timing begins at a stroke that's left out, or passes over one" {
  expect rates("8 0 8 0 8 0 0 8 0", 3) == "- - 30.0 24.0"
  expect rates("0 8 0 8 0 8 _ 8 0 8 0 8 0 0 8 0 8", 10) == "- 30.0 - - 30.0 24.0 -"
}

test "cycles that take over 10 seconds together aren't a rest" {
  expect rates("0 8 {"0 ".repeat(9)} 8 0 0 0 0 8 0", 2) == "- 6.0 8.0"
}

// Two cycles in 6.4 s are 18.75 a minute.
test "a rate is rounded once, from the starts to the microsecond" {
  expect rates("0 8 0 0 8 0 -5 5 0", 2) == "- 20.0 18.8"
  expect rates("0 8 0 0 8 0 -5 4.99998 0", 2) == "- 20.0 18.7"
}
