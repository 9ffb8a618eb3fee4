// A model of the whole command, which follows the spec a sample at a time in floats and calls none
// of the real code. main.tests compares every figure, reason and warning in the report with it.
import random

pub const options = "--low 20 --high 40 --rate 1"
const low = 20.0
const high = 40.0

pub table Step | seconds: F64 {
  sudden       | 0.125
  early        | 0.625
  short        | 0.75
  due          | 1.0
  late         | 1.25
  latest       | 1.5
  gap          | 1.625
}

pub table Level | newtons: F64 {
  backward      | -7.5
  slack         | 11.0
  at_low        | 20.0
  between       | 31.0
  at_high       | 40.0
  firm          | 47.25
  hard          | 303.0
}

data Point { time: F64, force: F64 }

// What there is to doubt since force was last seen below the low threshold.
data Doubts { is_from_start: Bool = false, gaps: List<(F64, F64)> = [] }

fn Doubts.reasons(self, is_pulling: Bool) -> List<Text> {
  var reasons = List<Text>()
  if @is_from_start { reasons.push("cut off by the start of the recording") }
  if @gaps.size > 0 {
    (from, to) = (@gaps[0].0.to_fixed(3), @gaps[@gaps.size - 1].1.to_fixed(3))
    reasons.push(
      if @gaps.size == 1 {
        "gap from {from} to {to} s"
      } else {
        "{@gaps.size} gaps between {from} and {to} s"
      }
    )
  }

  if is_pulling { reasons.push("cut off by the end of the recording") }
  reasons
}

data ModelStroke {
  start: F64,
  seen_at: F64,
  reasons: List<Text>,
  gaps_before: Int,
  peak: F64,
  impulse: F64,
  end: F64 = 0.0,
}

fn ModelStroke.counts(self) -> Bool { @reasons.is_empty() }

// A crossing is rounded down to a microsecond. The nudge keeps a float's error from losing a whole
// one.
fn micros(crossing: F64) -> F64 { (crossing * 1e6 + 1e-4).floor() }

fn ModelStroke.judge_duration(edit self) {
  lasted = micros(@end) - micros(@start)
  shown = ((lasted / 1e3).round() / 1e3).to_fixed(3)
  if lasted > 5e6 { @reasons.push("too long, at {shown} s") }
  if lasted < 1e5 { @reasons.push("too short, at {shown} s") }
}

fn meet(a: Point, b: Point, force: F64) -> Point {
  Point { time: a.time + (b.time - a.time) * (force - a.force) / (b.force - a.force), force }
}

fn area(a: Point, b: Point) -> F64 { (a.force + b.force) / 2.0 * (b.time - a.time) }

fn model_strokes(points: [Point]) -> List<ModelStroke> {
  var found = List<ModelStroke>(), is_pulling = false, gaps_before = 0
  var doubts = Doubts { is_from_start: true }
  for at, point in points {
    before = points[max(at - 1, 0)]
    if point.time - before.time > 1.5 {
      doubts.gaps.push((before.time, point.time))
      gaps_before += 1
    }

    if is_pulling {
      edit stroke = found[found.size - 1]
      is_pulling = point.force >= low
      end = if is_pulling { point } else { meet(before, point, low) }
      stroke.end = end.time
      stroke.impulse += area(before, end)
      stroke.peak = max(stroke.peak, point.force)
      stroke.reasons = doubts.reasons(is_pulling)
    } else if point.force > high {
      is_pulling = true
      start = if at == 0 { point } else { meet(before, point, high) }
      found.push(ModelStroke {
        start: start.time,
        seen_at: point.time,
        reasons: doubts.reasons(is_pulling),
        gaps_before,
        peak: point.force,
        impulse: area(start, point),
      })
    }

    if point.force < low { doubts = Doubts {} }
  }

  for edit stroke in found {
    if stroke.counts() { stroke.judge_duration() }
  }

  found
}

fn count_gaps(points: [Point]) -> Int {
  var count = 0
  for at in 1..points.size {
    if points[at].time - points[at - 1].time > 1.5 { count += 1 }
  }

  count
}

fn is_rest(previous: ModelStroke, stroke: ModelStroke) -> Bool {
  micros(stroke.start) - micros(previous.start) > 10e6
}

// The cycle that leads up to the stroke at `at`.
fn model_cycle(strokes: [ModelStroke], at: Int) -> F64? {
  (previous, stroke) = (try strokes.get(at - 1), strokes[at])
  if not (previous.counts() and stroke.counts()) { return none }
  if previous.gaps_before != stroke.gaps_before or is_rest(previous, stroke) { return none }
  stroke.start - previous.start
}

// The rate of the stroke at `at`, from the start of the one `base` rows above. It goes back fewer
// rows if those would pass the first, or take in a gap, a rest or a stroke that's left out.
fn model_rate(strokes: [ModelStroke], at: Int, base: Int) -> F64? {
  for rows in reverse 1..min(base, at) + 1 {
    timed = strokes[at - rows..at + 1]
    if timed.all(stroke => stroke.counts())
        and timed[0].gaps_before == timed[rows].gaps_before
        and every row in 0..rows { not is_rest(timed[row], timed[row + 1]) } {
      return 60.0 * F64(rows) / (timed[rows].start - timed[0].start)
    }
  }

  none
}

// The lines between a recording's heading and its strokes.
fn warnings(recording: ModelRecording) -> List<Text> {
  points = recording.points
  var short = 0, others = 0
  for at in 1..points.size {
    if points[at].time - points[at - 1].time <= 0.75 { short += 1 } else { others += 1 }
  }

  var lines = List<Text>()
  if count_gaps(points) * 2 > points.size {
    lines.push("Most samples are followed by a gap. Check --rate, and that times are in seconds.")
  }

  if short > others {
    lines.push(
      "Most samples come too soon for --rate, so gaps may be missed. "
        + "Check --rate, and the rower column."
    )
  }

  if points.first() is some(first) and recording.missed.any(time => first.time - time > 1.5) {
    lines.push("No force before {first.time.to_fixed(3)} s. Check the sensor.")
  }

  if points.last() is some(last) and recording.missed.any(time => time - last.time > 1.5) {
    lines.push("No force after {last.time.to_fixed(3)} s. Check the sensor.")
  }

  lines
}

fn mean(values: [F64]) -> F64? {
  if values.is_empty() { none } else { values.sum() / F64(values.size) }
}

// A cell may be out by half of its last place, and a little more since crossings are in
// microseconds.
fn expect_cells(cells: [Str], expected: [F64?]) {
  for at, figure in expected {
    value = figure else {
      expect cells[at] == "-"
      continue
    }

    places = cells[at].cut('.').1?.size else 0
    shown = cells[at].to_float() else panic("the cell isn't a number")
    expect (shown - value).abs() * F64(10).powi(places) <= 0.505
  }
}

// One rower's readings in one file. `missed` has the times of their rows with no force.
data ModelRecording {
  file_name: Text,
  rower: Text,
  title: Text,
  points: List<Point> = [],
  missed: List<F64> = [],
  time: F64 = -3.0,
}

// One rower's strokes and cycles from all the files.
data ModelRower { name: Text, strokes: List<ModelStroke> = [], cycles: List<F64> = [] }

// Checks a recording's part of the report, and adds its strokes and cycles to its rower's.
fn expect_section(lines: [Str], recording: ModelRecording, base: Int, edit rower: ModelRower) {
  samples = recording.points.size.with_noun("sample", "samples")
  gaps = count_gaps(recording.points).with_noun("gap", "gaps")
  expect lines[0] == "{recording.title}: {samples}, {gaps}"

  rows = lines.filter(line => line.starts_with(" "))
  expected = model_strokes(recording.points)
  expect rows.size == expected.size

  // One line comes before the rows, with the columns' names or to say that there are no strokes.
  expect lines[1..lines.size - rows.size - 1].join("\n") == warnings(recording).join("\n")
  rower.strokes.extend(expected)

  for at, stroke in expected {
    cells = rows[at].words().list()
    expect rows[at].contains("left out: ") == not stroke.counts()
    if not stroke.counts() {
      expect cells[6..].join(" ") == "left out: {stroke.reasons.join("; ")}"
      expect_cells(cells, [F64(at + 1), stroke.seen_at, none, none, none, none])
      continue
    }

    if model_cycle(expected, at) is some(cycle) { rower.cycles.push(cycle) }

    (duration, rate) = (stroke.end - stroke.start, model_rate(expected, at, base))
    expect_cells(cells, [F64(at + 1), stroke.start, duration, stroke.peak, stroke.impulse, rate])
  }
}

fn expect_averages(line: Str, rower: ModelRower) {
  cells = line.words().list()
  counted = rower.strokes.filter(stroke => stroke.counts())
  expect cells[0] == rower.name
  expect_cells(cells[1..], [
    F64(counted.size),
    F64(rower.strokes.size - counted.size),
    mean(counted.map(stroke => stroke.end - stroke.start)),
    mean(counted.map(stroke => stroke.peak)),
    mean(counted.map(stroke => stroke.impulse)),
    mean(rower.cycles).map(cycle => 60.0 / cycle),
  ])
}

fn ModelStroke.listed_micros(self) -> F64 {
  if @counts() { micros(@start) } else { @seen_at * 1e6 }
}

// The first and last starts of a stretch, in microseconds.
data Span { first: F64, last: F64 }

fn Span.holds(self, stroke: ModelStroke) -> Bool { @first <= stroke.listed_micros() <= @last }

// A stretch begins at a start with none in the 10 seconds before it, and ends at one with none
// after.
fn model_stretches(recordings: [ModelRecording]) -> List<Span> {
  strokes = recordings.flat_map(recording => model_strokes(recording.points))
  starts = strokes.map(stroke => stroke.listed_micros())
  var firsts = starts.filter(start => not starts.any(other => 0.0 < start - other <= 10e6)).sorted()
  var lasts = starts.filter(start => not starts.any(other => 0.0 < other - start <= 10e6)).sorted()
  firsts.dedup()
  lasts.dedup()
  List.filled_by(firsts.size, at => Span { first: firsts[at], last: lasts[at] })
}

// Returns those of `names` who are in the recordings, with their strokes and cycles in the spans.
fn rowers_within(recordings: [ModelRecording], names: [Text], spans: [Span]) -> List<ModelRower> {
  var rowers = List<ModelRower>()
  for name in names {
    own = recordings.filter(recording => recording.rower.equals_no_case_ascii(name))
    var rower = ModelRower { name }
    for recording in own {
      strokes = model_strokes(recording.points)
      for at, stroke in strokes {
        span = spans.first_where(span => span.holds(stroke)) else continue
        rower.strokes.push(stroke)
        if model_cycle(strokes, at) is some(cycle) {
          expect span.holds(strokes[at - 1])
          rower.cycles.push(cycle)
        }
      }
    }

    if not own.is_empty() { rowers.push(rower) }
  }

  rowers
}

fn ModelRower.mean_impulse(self) -> F64? {
  mean(@strokes.filter(stroke => stroke.counts()).map(stroke => stroke.impulse))
}

fn expect_table(lines: [Str], rowers: [ModelRower], has_percentages: Bool) {
  expect lines.size == rowers.size + 1 and lines[0].ends_with("% of top") == has_percentages
  top = rowers.filter_map(rower => rower.mean_impulse()).max() else 0.0
  for at, rower in rowers {
    expect_averages(lines[at + 1], rower)
    cells = lines[at + 1].words().list()
    expect cells.size == if has_percentages { 8 } else { 7 }
    if has_percentages {
      percentage = if top > 0.0 { rower.mean_impulse().map(own => 100.0 * own / top) } else { none }
      expect_cells(cells[7..], [percentage])
    }
  }
}

// Checks the tables of one outing, which are at the start of `parts`, and returns how many it has.
fn expect_outing(
  parts: [Str],
  recordings: [ModelRecording],
  names: [Text],
  place: Str,
  min_strokes: Int,
) -> Int {
  var count = 0, outside = List<Span>()
  for span in model_stretches(recordings) {
    rowers = rowers_within(recordings, names, [span])
    if rowers.all(rower => rower.strokes.size < min_strokes) {
      outside.push(span)
      continue
    }

    lines = parts[count].lines()
    count += 1
    (title, times) = lines[0].cut_text(": ")
    expect title == "Piece {count}{place}"
    [first, "to", last, "s"] = (times else "").words().list() else panic("a piece has times")
    expect_cells([first, last], [span.first / 1e6, span.last / 1e6])
    expect_table(lines[1..], rowers, true)
  }

  if count == 0 {
    expect parts[0].lines() == ["No pieces{place}"]
    count += 1
  }

  if outside.is_empty() { return count }
  lines = parts[count].lines()
  expect lines[0] == "Outside pieces{place}"
  expect_table(lines[1..], rowers_within(recordings, names, outside), false)
  count + 1
}

// Two of these are the same rower.
pub table Spelling | written: Str {
  bow              | "Bow"
  loud_bow         | "BOW"
  bowman           | "Bowman"
  two              | "two"
}

pub type Reading = force(Level) | blank | nan
pub type Layout = time_first | rower_first | no_rower
pub data Log { layout: Layout, rows: List<(Spelling, Step, Reading)> }

// Generated lists are mostly too short to have several whole strokes in a row.
pub fn long_logs(seed: u64) -> List<Log> {
  var rng = random.new(seed)
  readings = Level.all.flat_map(level => List.filled(3, Reading.force(level))) + [:blank, :nan]
  List.filled_by(3, _ => Log {
    layout: Layout.all[rng.below(Layout.all.size)],
    rows: List.filled_by(
      500,
      _ => (
        Spelling.all[rng.below(Spelling.all.size)],
        Step.all[rng.below(Step.all.size)],
        readings[rng.below(readings.size)],
      ),
    ),
  })
}

// The rowers in `long_logs` seldom all rest at once. These files have some of the crew rowing in
// bursts on one clock, with rests on either side of 10 seconds.
pub fn outing_logs(seed: u64) -> List<Log> {
  var rng = random.new(seed), ticks = List<(Step, Bool)>()
  for burst in 0..12 {
    for _ in 0..1 + rng.below(20) {
      ticks.push((Step.all[rng.below(Step.all.size)], burst % 2 == 0))
    }
  }

  readings = Level.all.flat_map(level => List.filled(3, Reading.force(level))) + [:blank, :nan]
  List.filled_by(3, _ => {
    layout = Layout.all[rng.below(Layout.all.size)]
    var crew: List<Spelling> = [if rng.below(2) == 0 { :bow } else { :loud_bow }, :bowman, :two]
    rng.shuffle(edit crew)
    crew.truncate(if layout is :no_rower { 1 } else { 1 + rng.below(3) })

    var rows = List<(Spelling, Step, Reading)>()
    for (step, is_rowing) in ticks {
      for spelling in crew {
        reading = if is_rowing { readings[rng.below(readings.size)] } else { :force(:slack) }
        rows.push((spelling, step, reading))
      }
    }

    Log { layout, rows }
  })
}

// The other logs seldom have ten cycles in a row. This one has long runs of them, with now and then
// a gap, a rest or a lost sample.
pub fn steady_log(seed: u64) -> Log {
  var rng = random.new(seed), rows = List<(Spelling, Step, Reading)>()
  for _ in 0..60 {
    pull = List.filled(1 + rng.below(2), if rng.below(2) == 0 { Level.firm } else { Level.hard })
    recovery = List.filled(if rng.below(20) == 0 { 10 } else { 1 + rng.below(3) }, Level.slack)
    for level in pull + recovery {
      step: Step = if rng.below(80) == 0 { :gap } else if rng.below(2) == 0 { :due } else { :late }
      rows.push((:bow, step, if rng.below(80) == 0 { :blank } else { :force(level) }))
    }
  }

  Log { layout: :time_first, rows }
}

// The other logs seldom have a whole pull of about 0.1 or 5 seconds. This one has both kinds among
// its strokes, on either side of those limits.
pub fn faulty_log(seed: u64) -> Log {
  var rng = random.new(seed), rows = List<(Spelling, Step, Reading)>()
  for _ in 0..60 {
    (step, size) = match rng.below(5) {
      0 => (Step.sudden, 1)
      1 => (Step.due, 4 + rng.below(4))
      else => (Step.due, 1)
    }

    for at in 0..size + 2 {
      levels = if 0 < at <= size { [Level.firm, Level.hard] } else { [Level.backward, Level.slack] }
      rows.push((:bow, step, :force(levels[rng.below(2)])))
    }
  }

  Log { layout: :time_first, rows }
}

// The other logs seldom begin or end with several missing forces. These are short, and lack half.
pub fn patchy_logs(seed: u64) -> List<Log> {
  var rng = random.new(seed), logs = long_logs(seed)
  for edit log in logs {
    log.rows.truncate(1 + rng.below(30))
    for edit row in log.rows {
      if rng.below(2) == 0 {
        row.2 = if rng.below(2) == 0 { :blank } else { :nan }
      }
    }
  }

  logs
}

fn Layout.line(self, time: Str, rower: Str, force: Str) -> Text {
  match self {
    :time_first => "{time},{rower},{force}\n"
    :rower_first => "{rower},{force},{time}\n"
    :no_rower => "{force},{time}\n"
  }
}

pub type Practice { recordings: List<ModelRecording> = [] }

pub fn Practice.new() -> Practice { Practice {} }

// Returns the file's contents, and remembers what's in them.
pub fn Practice.record(edit self, file_name: Str, log: Log) -> Text {
  var contents = log.layout.line("time", "rower", "force")
  var recordings = Map<Text, ModelRecording>()
  for (spelling, step, reading) in log.rows {
    rower = if log.layout is :no_rower { file_name } else { spelling.written }
    title: Text = if log.layout is :no_rower { file_name } else { "{rower} in {file_name}" }
    edit own =
      recordings.get_or_insert(rower.lower_ascii(), ModelRecording { file_name, rower, title })
    own.time += step.seconds
    if reading is :force(level) {
      own.points.push(Point { time: own.time, force: level.newtons })
    } else {
      own.missed.push(own.time)
    }

    force = match reading {
      :force(level) => "{level.newtons}"
      :blank => ""
      :nan => "NaN"
    }

    contents += log.layout.line("{own.time}", rower, force)
  }

  @recordings.append(recordings.values())
  contents
}

pub fn Practice.expect_report(self, report: Str, base: Int) {
  parts = report.split_text("\n\n").list()
  expect parts.size == @recordings.size + 1

  var rowers = Map<Text, ModelRower>()
  for at, recording in @recordings {
    name = recording.rower
    edit rower = rowers.get_or_insert(name.lower_ascii(), ModelRower { name })
    expect_section(parts[at].lines(), recording, base, edit rower)
  }

  averages = parts[@recordings.size].lines()[2..]
  expect averages.size == rowers.size
  for at, rower in rowers.values() { expect_averages(averages[at], rower) }
}

// Checks what --pieces adds to the report.
pub fn Practice.expect_pieces(self, tables: Str, min_strokes: Int, is_same_clock: Bool) {
  by_rower = @recordings.group_by(recording => recording.rower.lower_ascii())
  names = by_rower.values().map(own => own[0].rower)
  outings = @recordings.group_by(own => if is_same_clock { "" } else { " in {own.file_name}" })

  parts = tables.split_text("\n\n").list()
  var done = 0
  for place, recordings in outings {
    done += expect_outing(parts[done..], recordings, names, place, min_strokes)
  }

  expect done == parts.size
}
