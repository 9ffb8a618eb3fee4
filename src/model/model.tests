// A model of the whole command, which follows the spec a sample at a time in floats and calls none
// of the real code. Its limits are its own too, so that a slip in the code's can't change both.
// checks.tests compares a report with it, and logs.tests makes the inputs.

pub const options = "--low 20 --high 40 --rate 1"
const low = 20.0
const high = 40.0

pub data Point { time: F64, force: F64 }

// One rower's readings in one file. `missed` has the times of their rows with no force.
pub data ModelRecording {
  file_name: Text,
  rower: Text,
  title: Text,
  points: List<Point> = [],
  missed: List<F64> = [],
  time: F64 = -3.0,
}

// What there is to doubt since force was last seen below the low threshold.
data Doubts { is_from_start: Bool = false, gaps: List<(F64, F64)> = [] }

fn Doubts.reasons(self, is_pulling: Bool) -> List<Text> {
  var reasons = List<Text>()
  if @is_from_start { reasons.push("cut off by the start of the recording") }
  if @gaps.size > 0 {
    (from, to) = (@gaps[0].0.to_fixed(3), @gaps[@gaps.size - 1].1.to_fixed(3))
    reasons.push(
      if @gaps.size == 1 {
        "gap from {from} to {to} s"
      } else {
        "{@gaps.size} gaps between {from} and {to} s"
      }
    )
  }

  if is_pulling { reasons.push("cut off by the end of the recording") }
  reasons
}

pub data ModelStroke {
  start: F64,
  seen_at: F64,
  reasons: List<Text>,
  gaps_before: Int,
  peak: F64,
  impulse: F64,
  end: F64 = 0.0,
}

pub fn ModelStroke.counts(self) -> Bool { @reasons.is_empty() }

// A crossing is rounded down to a microsecond. The nudge keeps a float's error from losing a whole
// one.
fn micros(crossing: F64) -> F64 { (crossing * 1e6 + 1e-4).floor() }

fn ModelStroke.judge_duration(edit self) {
  lasted = micros(@end) - micros(@start)
  shown = ((lasted / 1e3).round() / 1e3).to_fixed(3)
  if lasted > 5e6 { @reasons.push("too long, at {shown} s") }
  if lasted < 1e5 { @reasons.push("too short, at {shown} s") }
}

fn meet(a: Point, b: Point, force: F64) -> Point {
  Point { time: a.time + (b.time - a.time) * (force - a.force) / (b.force - a.force), force }
}

fn area(a: Point, b: Point) -> F64 { (a.force + b.force) / 2.0 * (b.time - a.time) }

pub fn model_strokes(points: [Point]) -> List<ModelStroke> {
  var found = List<ModelStroke>(), is_pulling = false, gaps_before = 0
  var doubts = Doubts { is_from_start: true }
  for at, point in points {
    before = points[max(at - 1, 0)]
    if point.time - before.time > 1.5 {
      doubts.gaps.push((before.time, point.time))
      gaps_before += 1
    }

    if is_pulling {
      edit stroke = found[found.size - 1]
      is_pulling = point.force >= low
      end = if is_pulling { point } else { meet(before, point, low) }
      stroke.end = end.time
      stroke.impulse += area(before, end)
      stroke.peak = max(stroke.peak, point.force)
      stroke.reasons = doubts.reasons(is_pulling)
    } else if point.force > high {
      is_pulling = true
      start = if at == 0 { point } else { meet(before, point, high) }
      found.push(ModelStroke {
        start: start.time,
        seen_at: point.time,
        reasons: doubts.reasons(is_pulling),
        gaps_before,
        peak: point.force,
        impulse: area(start, point),
      })
    }

    if point.force < low { doubts = Doubts {} }
  }

  for edit stroke in found {
    if stroke.counts() { stroke.judge_duration() }
  }

  found
}

pub fn count_gaps(points: [Point]) -> Int {
  var count = 0
  for at in 1..points.size {
    if points[at].time - points[at - 1].time > 1.5 { count += 1 }
  }

  count
}

fn is_rest(previous: ModelStroke, stroke: ModelStroke) -> Bool {
  micros(stroke.start) - micros(previous.start) > 10e6
}

// The cycle that leads up to the stroke at `at`.
pub fn model_cycle(strokes: [ModelStroke], at: Int) -> F64? {
  (previous, stroke) = (try strokes.get(at - 1), strokes[at])
  if not (previous.counts() and stroke.counts()) { return none }
  if previous.gaps_before != stroke.gaps_before or is_rest(previous, stroke) { return none }
  stroke.start - previous.start
}

// The rate of the stroke at `at`, from the start of the one `base` rows above. It goes back fewer
// rows if those would pass the first, or take in a gap, a rest or a stroke that's left out.
pub fn model_rate(strokes: [ModelStroke], at: Int, base: Int) -> F64? {
  for rows in reverse 1..min(base, at) + 1 {
    timed = strokes[at - rows..at + 1]
    if timed.all(stroke => stroke.counts())
        and timed[0].gaps_before == timed[rows].gaps_before
        and every row in 0..rows { not is_rest(timed[row], timed[row + 1]) } {
      return 60.0 * F64(rows) / (timed[rows].start - timed[0].start)
    }
  }

  none
}

// The lines between a recording's heading and its strokes.
pub fn warnings(recording: ModelRecording) -> List<Text> {
  points = recording.points
  var short = 0, others = 0
  for at in 1..points.size {
    if points[at].time - points[at - 1].time <= 0.75 { short += 1 } else { others += 1 }
  }

  var lines = List<Text>()
  if count_gaps(points) * 2 > points.size {
    lines.push("Most samples are followed by a gap. Check --rate, and that times are in seconds.")
  }

  if short > others {
    lines.push(
      "Most samples come too soon for --rate, so gaps may be missed. "
        + "Check --rate, and the rower column."
    )
  }

  if points.first() is some(first) and recording.missed.any(time => first.time - time > 1.5) {
    lines.push("No force before {first.time.to_fixed(3)} s. Check the sensor.")
  }

  if points.last() is some(last) and recording.missed.any(time => time - last.time > 1.5) {
    lines.push("No force after {last.time.to_fixed(3)} s. Check the sensor.")
  }

  lines
}

pub fn mean(values: [F64]) -> F64? {
  if values.is_empty() { none } else { values.sum() / F64(values.size) }
}

// One rower's strokes and cycles: all of them, or those in a piece or outside pieces.
pub data ModelRower { name: Text, strokes: List<ModelStroke> = [], cycles: List<F64> = [] }

fn ModelStroke.listed_micros(self) -> F64 {
  if @counts() { micros(@start) } else { @seen_at * 1e6 }
}

// The first and last starts of a stretch, in microseconds.
pub data Span { first: F64, last: F64 }

fn Span.holds(self, stroke: ModelStroke) -> Bool { @first <= stroke.listed_micros() <= @last }

// A stretch begins at a start with none in the 10 seconds before it, and ends at one with none
// after.
pub fn model_stretches(recordings: [ModelRecording]) -> List<Span> {
  strokes = recordings.flat_map(recording => model_strokes(recording.points))
  starts = strokes.map(stroke => stroke.listed_micros())
  var firsts = starts.filter(start => not starts.any(other => 0.0 < start - other <= 10e6)).sorted()
  var lasts = starts.filter(start => not starts.any(other => 0.0 < other - start <= 10e6)).sorted()
  firsts.dedup()
  lasts.dedup()
  List.filled_by(firsts.size, at => Span { first: firsts[at], last: lasts[at] })
}

// Returns those of `names` who are in the recordings, with their strokes and cycles in the spans.
pub fn rowers_within(
  recordings: [ModelRecording],
  names: [Text],
  spans: [Span],
) -> List<ModelRower> {
  var rowers = List<ModelRower>()
  for name in names {
    own = recordings.filter(recording => recording.rower.equals_no_case_ascii(name))
    var rower = ModelRower { name }
    for recording in own {
      strokes = model_strokes(recording.points)
      for at, stroke in strokes {
        span = spans.first_where(span => span.holds(stroke)) else continue
        rower.strokes.push(stroke)
        if model_cycle(strokes, at) is some(cycle) {
          expect span.holds(strokes[at - 1])
          rower.cycles.push(cycle)
        }
      }
    }

    if not own.is_empty() { rowers.push(rower) }
  }

  rowers
}

pub fn ModelRower.mean_impulse(self) -> F64? {
  mean(@strokes.filter(stroke => stroke.counts()).map(stroke => stroke.impulse))
}
