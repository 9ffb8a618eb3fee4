import ./fixtures { curve_of }

fn strokes_of(readings: Str) -> List<Stroke> {
  find_strokes(curve_of(readings), Settings { thresholds: fixtures.thresholds, rate: 1 })
}

// Gives each stroke's cycle in seconds, or - if it has none, or x if the stroke is left out.
fn cycles(readings: Str) -> Text {
  words = strokes_of(readings).map(stroke => match stroke {
    :counted(_, some(cycle)) => cycle.text().without_trailing_zeros()
    :counted(_, none) => "-"
    :left_out(_, _) => "x"
  })

  words.join(" ")
}

test "a whole stroke is measured, and any other has its reason" {
  found = Measurement { start: 3, end: 5, peak: 6, impulse: measure.newton_second * 9 }
  expect strokes_of("3 5 0 4 6 2 0 5")
    == [:left_out(1, [:cut_by_start]), :counted(found, none), :left_out(7, [:cut_by_end])]
}

test "a cycle runs from one crossing of the high threshold to the next" {
  expect cycles("0 8 0 0 8 0 5 0") == "- 3 2.3"
}

test "no cycle crosses a gap, even between two whole strokes" {
  expect cycles("0 8 0 _ 0 8 0 8 0") == "- - 2"
}

test "no cycle begins at a stroke that's left out, or passes over one" {
  expect cycles("8 0 8 0 8 _ 8 0 8 0 8 0 8") == "x - x - 2 x"
}

test "a cycle of over 10 seconds is a rest, even by a microsecond" {
  idle = "0 ".repeat(9)
  expect cycles("0 8 {idle} 8 0 8 0") == "- 10 2"
  expect cycles("0 8 {idle} 7.99998 0 8 0") == "- - 1.999999"
}

test "a long pull helps to make a rest, and both strokes count" {
  expect cycles("0 {"8 ".repeat(4)} {"0 ".repeat(7)} 8 0") == "- -"
}

test "a pull of over 5 seconds is left out, even by a microsecond" {
  expect cycles("0 {"8 ".repeat(10)} 0 8 0") == "x -"
  expect cycles("0 8 8 8 8 8 -4") == "-"
  expect strokes_of("0 8 8 8 8 8 -3.99997") == [:left_out(1, [:too_long(5.000001)])]
}

test "a pull of under 0.1 seconds is left out, even by a microsecond" {
  expect cycles("-15 5 -55") == "-"
  expect strokes_of("-15 5 -55.001") == [:left_out(1, [:too_short(0.099999)])]
}

test "a pull that isn't whole isn't judged by its duration" {
  expect strokes_of("3 {"8 ".repeat(10)} 0 {"8 ".repeat(10)}")
    == [:left_out(1, [:cut_by_start]), :left_out(12, [:cut_by_end])]
  expect strokes_of("-999 _ 5 -999") == [:left_out(2, [:gaps([Gap { from: 0, to: 2 }])])]
}

test "a curve may have no strokes" {
  expect strokes_of("") == []
  expect strokes_of("0 3 _ 3 0") == []
}
