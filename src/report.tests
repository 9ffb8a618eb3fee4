// Compares every figure and reason in the report with a model, which follows the spec a sample at a
// time in floats and calls none of the real code.
import random
import ./input
import ./pulls { Thresholds }

const low = 20.0
const high = 40.0

table Step | seconds: F64 {
  early    | 0.625
  due      | 1.0
  late     | 1.25
  latest   | 1.5
  gap      | 1.625
}

table Level | newtons: F64 {
  backward  | -7.5
  slack     | 11.0
  at_low    | 20.0
  between   | 31.0
  at_high   | 40.0
  firm      | 47.25
  hard      | 303.0
}

data Point { time: F64, force: F64 }

// What there is to doubt since force was last seen below the low threshold.
data Doubts { is_from_start: Bool = false, gaps: List<(F64, F64)> = [] }

fn Doubts.reasons(self, is_pulling: Bool) -> List<Text> {
  var reasons = List<Text>()
  if @is_from_start { reasons.push("cut off by the start of the recording") }
  if @gaps.size > 0 {
    (from, to) = (@gaps[0].0.to_fixed(3), @gaps[@gaps.size - 1].1.to_fixed(3))
    reasons.push(
      if @gaps.size == 1 {
        "gap from {from} to {to} s"
      } else {
        "{@gaps.size} gaps between {from} and {to} s"
      }
    )
  }

  if is_pulling { reasons.push("cut off by the end of the recording") }
  reasons
}

data ModelStroke {
  start: F64,
  seen_at: F64,
  reasons: List<Text>,
  gaps_before: Int,
  peak: F64,
  impulse: F64,
  end: F64 = 0.0,
}

fn ModelStroke.counts(self) -> Bool { @reasons.is_empty() }

fn meet(a: Point, b: Point, force: F64) -> Point {
  Point { time: a.time + (b.time - a.time) * (force - a.force) / (b.force - a.force), force }
}

fn area(a: Point, b: Point) -> F64 { (a.force + b.force) / 2.0 * (b.time - a.time) }

fn model_strokes(points: [Point]) -> List<ModelStroke> {
  var found = List<ModelStroke>(), is_pulling = false, gaps_before = 0
  var doubts = Doubts { is_from_start: true }
  for at, point in points {
    before = points[max(at - 1, 0)]
    if point.time - before.time > 1.5 {
      doubts.gaps.push((before.time, point.time))
      gaps_before += 1
    }

    if is_pulling {
      edit stroke = found[found.size - 1]
      is_pulling = point.force >= low
      end = if is_pulling { point } else { meet(before, point, low) }
      stroke.end = end.time
      stroke.impulse += area(before, end)
      stroke.peak = max(stroke.peak, point.force)
      stroke.reasons = doubts.reasons(is_pulling)
    } else if point.force > high {
      is_pulling = true
      start = if at == 0 { point } else { meet(before, point, high) }
      found.push(ModelStroke {
        start: start.time,
        seen_at: point.time,
        reasons: doubts.reasons(is_pulling),
        gaps_before,
        peak: point.force,
        impulse: area(start, point),
      })
    }

    if point.force < low { doubts = Doubts {} }
  }

  found
}

fn count_gaps(points: [Point]) -> Int {
  var count = 0
  for at in 1..points.size {
    if points[at].time - points[at - 1].time > 1.5 { count += 1 }
  }

  count
}

fn mean(values: [F64]) -> F64? {
  if values.is_empty() { none } else { values.sum() / F64(values.size) }
}

// A cell may be out by half of its last place, and a little more since crossings are in
// microseconds.
fn expect_cells(cells: [Str], expected: [F64?]) {
  for at, figure in expected {
    value = figure else {
      expect cells[at] == "-"
      continue
    }

    places = cells[at].cut('.').1?.size else 0
    shown = cells[at].to_float() else panic("the cell isn't a number")
    expect (shown - value).abs() * F64(10).powi(places) <= 0.505
  }
}

fn expect_rower(lines: [Str], name: Str, points: [Point]) {
  heading = lines.find_where(line => line.starts_with("{name} in ")) else {
    expect points.is_empty()
    return
  }

  gap_count = count_gaps(points)
  expect lines[heading].ends_with(
    ": {points.size.with_noun("sample", "samples")}, {gap_count.with_noun("gap", "gaps")}"
  )

  rest = lines[heading..]
  section = rest[..rest.find("") else panic("a blank line ends each section")]
  rows = section.filter(line => line.starts_with(" "))
  expected = model_strokes(points)
  expect rows.size == expected.size

  var cycles = List<F64>()
  for at, stroke in expected {
    cells = rows[at].words().list()
    expect rows[at].contains("left out: ") == not stroke.counts()
    if not stroke.counts() {
      expect cells[6..].join(" ") == "left out: {stroke.reasons.join("; ")}"
      expect_cells(cells, [F64(at + 1), stroke.seen_at, none, none, none, none])
      continue
    }

    var rate: F64? = none
    if expected.get(at - 1) is some(previous)
        and previous.counts()
        and previous.gaps_before == stroke.gaps_before {
      cycles.push(stroke.start - previous.start)
      rate = 60.0 / (stroke.start - previous.start)
    }

    duration = stroke.end - stroke.start
    expect_cells(cells, [F64(at + 1), stroke.start, duration, stroke.peak, stroke.impulse, rate])
  }

  counted = expected.filter(stroke => stroke.counts())
  summary = lines.last_where(line => line.starts_with(name)) else panic("a rower has averages")
  expect_cells(summary.words().list()[1..], [
    F64(counted.size),
    F64(expected.size - counted.size),
    mean(counted.map(stroke => stroke.end - stroke.start)),
    mean(counted.map(stroke => stroke.peak)),
    mean(counted.map(stroke => stroke.impulse)),
    mean(cycles).map(cycle => 60.0 / cycle),
  ])
}

type Seat = bow | two

fn expect_agreement(readings: [(Seat, Step, Level)]) {
  var reader = input.Reader("boat.csv"), points = List.filled(Seat.all.size, List<Point>())
  reader.add_line("time,rower,force")
  for (seat, step, level) in readings {
    edit own = points[Int(seat)]
    time = (own.last()?.time else -3.0) + step.seconds
    own.push(Point { time, force: level.newtons })
    reader.add_line("{time},{seat.name},{level.newtons}")
  }

  if readings.is_empty() {
    expect reader.finish() fails :no_readings
    return
  }

  settings = Settings { thresholds: Thresholds { low: 20, high: 40 }, rate: 1 }
  output = text(reader.finish().map(recording => Section.of(recording, "boat.csv", settings)))
  for seat in Seat.all { expect_rower(output.lines(), seat.name, points[Int(seat)]) }
}

test "the report agrees with the model" (readings: List<(Seat, Step, Level)>) {
  expect_agreement(readings)
}

// Generated lists are mostly too short to have several whole strokes in a row.
test "the report agrees with the model on long recordings" (seed: u64) {
  var rng = random.new(seed)
  expect_agreement(
    List.filled_by(
      500,
      _ => (
        Seat.all[rng.below(Seat.all.size)],
        Step.all[rng.below(Step.all.size)],
        Level.all[rng.below(Level.all.size)],
      ),
    )
  )
}
