// Checks every figure, reason, warning and piece in a printed report against the slow model.
import ./logs { Log }
import ./model {
  ModelRecording, ModelRower, Point, Span, count_gaps, mean, model_cycle, model_rate,
  model_stretches, model_strokes, rowers_within, warnings,
}

// The recordings in the files that a test has written.
pub type Practice { recordings: List<ModelRecording> = [] }

pub fn Practice.new() -> Practice { Practice {} }

// Returns the file's contents, and remembers what's in them.
pub fn Practice.record(edit self, file_name: Str, log: Log) -> Text {
  var contents = log.layout.line("time", "rower", "force")
  var recordings = Map<Text, ModelRecording>()
  for (spelling, step, reading) in log.rows {
    rower = if log.layout is :no_rower { file_name } else { spelling.written }
    title: Text = if log.layout is :no_rower { file_name } else { "{rower} in {file_name}" }
    edit own =
      recordings.get_or_insert(rower.lower_ascii(), ModelRecording { file_name, rower, title })
    own.time += step.seconds
    if reading is :force(level) {
      own.points.push(Point { time: own.time, force: level.newtons })
    } else {
      own.missed.push(own.time)
    }

    force = match reading {
      :force(level) => "{level.newtons}"
      :blank => ""
      :nan => "NaN"
    }

    contents += log.layout.line("{own.time}", rower, force)
  }

  @recordings.append(recordings.values())
  contents
}

pub fn Practice.expect_report(self, report: Str, base: Int) {
  parts = report.split_text("\n\n").list()
  expect parts.size == @recordings.size + 1

  var rowers = Map<Text, ModelRower>()
  for at, recording in @recordings {
    name = recording.rower
    edit rower = rowers.get_or_insert(name.lower_ascii(), ModelRower { name })
    expect_section(parts[at].lines(), recording, base, edit rower)
  }

  averages = parts[@recordings.size].lines()[2..]
  expect averages.size == rowers.size
  for at, rower in rowers.values() { expect_averages(averages[at], rower) }
}

// Checks a recording's part of the report, and adds its strokes and cycles to its rower's.
fn expect_section(lines: [Str], recording: ModelRecording, base: Int, edit rower: ModelRower) {
  samples = recording.points.size.with_noun("sample", "samples")
  gaps = count_gaps(recording.points).with_noun("gap", "gaps")
  expect lines[0] == "{recording.title}: {samples}, {gaps}"

  rows = lines.filter(line => line.starts_with(" "))
  expected = model_strokes(recording.points)
  expect rows.size == expected.size

  // One line comes before the rows, with the columns' names or to say that there are no strokes.
  expect lines[1..lines.size - rows.size - 1].join("\n") == warnings(recording).join("\n")
  rower.strokes.extend(expected)

  for at, stroke in expected {
    cells = rows[at].words().list()
    expect rows[at].contains("left out: ") == not stroke.counts()
    if not stroke.counts() {
      expect cells[6..].join(" ") == "left out: {stroke.reasons.join("; ")}"
      expect_cells(cells, [F64(at + 1), stroke.seen_at, none, none, none, none])
      continue
    }

    if model_cycle(expected, at) is some(cycle) { rower.cycles.push(cycle) }

    (duration, rate) = (stroke.end - stroke.start, model_rate(expected, at, base))
    expect_cells(cells, [F64(at + 1), stroke.start, duration, stroke.peak, stroke.impulse, rate])
  }
}

fn expect_averages(line: Str, rower: ModelRower) {
  cells = line.words().list()
  counted = rower.strokes.filter(stroke => stroke.counts())
  expect cells[0] == rower.name
  expect_cells(cells[1..], [
    F64(counted.size),
    F64(rower.strokes.size - counted.size),
    mean(counted.map(stroke => stroke.end - stroke.start)),
    mean(counted.map(stroke => stroke.peak)),
    mean(counted.map(stroke => stroke.impulse)),
    mean(rower.cycles).map(cycle => 60.0 / cycle),
  ])
}

// Checks what --pieces adds to the report.
pub fn Practice.expect_pieces(self, tables: Str, min_strokes: Int, is_same_clock: Bool) {
  by_rower = @recordings.group_by(recording => recording.rower.lower_ascii())
  names = by_rower.values().map(own => own[0].rower)
  outings = @recordings.group_by(own => if is_same_clock { "" } else { " in {own.file_name}" })

  parts = tables.split_text("\n\n").list()
  var done = 0
  for place, recordings in outings {
    done += expect_outing(parts[done..], recordings, names, place, min_strokes)
  }

  expect done == parts.size
}

// Checks the tables of one outing, which are at the start of `parts`, and returns how many it has.
fn expect_outing(
  parts: [Str],
  recordings: [ModelRecording],
  names: [Text],
  place: Str,
  min_strokes: Int,
) -> Int {
  var count = 0, outside = List<Span>()
  for span in model_stretches(recordings) {
    rowers = rowers_within(recordings, names, [span])
    if rowers.all(rower => rower.strokes.size < min_strokes) {
      outside.push(span)
      continue
    }

    lines = parts[count].lines()
    count += 1
    (title, times) = lines[0].cut_text(": ")
    expect title == "Piece {count}{place}"
    [first, "to", last, "s"] = (times else "").words().list() else panic("a piece has times")
    expect_cells([first, last], [span.first / 1e6, span.last / 1e6])
    expect_table(lines[1..], rowers, true)
  }

  if count == 0 {
    expect parts[0].lines() == ["No pieces{place}"]
    count += 1
  }

  if outside.is_empty() { return count }
  lines = parts[count].lines()
  expect lines[0] == "Outside pieces{place}"
  expect_table(lines[1..], rowers_within(recordings, names, outside), false)
  count + 1
}

fn expect_table(lines: [Str], rowers: [ModelRower], has_percentages: Bool) {
  expect lines.size == rowers.size + 1 and lines[0].ends_with("% of top") == has_percentages
  top = rowers.filter_map(rower => rower.mean_impulse()).max() else 0.0
  for at, rower in rowers {
    expect_averages(lines[at + 1], rower)
    cells = lines[at + 1].words().list()
    expect cells.size == if has_percentages { 8 } else { 7 }
    if has_percentages {
      percentage = if top > 0.0 { rower.mean_impulse().map(own => 100.0 * own / top) } else { none }
      expect_cells(cells[7..], [percentage])
    }
  }
}

// A cell may be out by half of its last place, and a little more since crossings are in
// microseconds.
fn expect_cells(cells: [Str], expected: [F64?]) {
  for at, figure in expected {
    value = figure else {
      expect cells[at] == "-"
      continue
    }

    places = cells[at].cut('.').1?.size else 0
    shown = cells[at].to_float() else panic("the cell isn't a number")
    expect (shown - value).abs() * F64(10).powi(places) <= 0.505
  }
}
