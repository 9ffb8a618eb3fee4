// Builds the coach's report from recordings.
import printf
import unicode
import ./averages { Averages }
import ./figures { absent }
import ./flaws { Flaw }
import ./gaps {
  find_gaps, gaps_between, is_mostly_short, no_force_after, no_force_before, rate_looks_too_low,
}
import ./means { Mean }
import ./pieces { BoatStroke, MinStrokes, Outing, outing_adds_up, rowed_by }
import ./recordings { Recording, Row, RowerId, are_recordings_of, samples_of }
import ./samples { Seconds, Timestamp }
import ./stopwatch { Base, mean_cycle }
import ./strokes { Settings, Stroke, find_strokes }

// All that the report needs of one recording, so that its samples can be dropped.
pub type Section {
  rower_id: RowerId,
  rower: Text,
  file_name: Text,
  sample_count: Size,
  gap_count: Size,
  is_rate_too_low: Bool,
  no_force_before: Timestamp?,
  no_force_after: Timestamp?,
  strokes: List<Stroke>,
}

pub fn Section.of(recording: Recording, file_name: Str, settings: Settings) -> Section {
  spec count = recording.curve.samples.size
  claim result.rower_id == recording.rower_id and result.rower == recording.rower
  claim result.strokes == find_strokes(recording.curve, settings)
  claim result.sample_count == count
    and result.gap_count == gaps_between(recording.curve.samples, 0, count - 1, settings.rate).size
  claim result.is_rate_too_low == is_mostly_short(recording.curve.samples, settings.rate)

  samples = recording.curve.samples
  Section {
    rower_id: recording.rower_id,
    rower: recording.rower,
    file_name,
    sample_count: samples.size,
    gap_count: find_gaps(samples, 0, samples.size - 1, settings.rate).size,
    is_rate_too_low: rate_looks_too_low(samples, settings.rate),
    no_force_before: no_force_before(recording.curve, settings.rate),
    no_force_after: no_force_after(recording.curve, settings.rate),
    strokes: find_strokes(recording.curve, settings),
  }
}

// A recording is marked with the time of its first or last force just when one of its rower's own
// rows is over 1.5 periods beyond that. So a dead sensor is neither missed nor taken for another's.
pub proof fn dead_sensors_are_marked(
  rows: [Row],
  recordings: [Recording],
  at: Size,
  file_name: Str,
  settings: Settings,
) {
  require are_recordings_of(rows, recordings) and at < recordings.size

  spec id = recordings[at].rower_id
  spec forces = samples_of(id, rows)
  spec section = Section.of(recordings[at], file_name, settings)

  claim if forces.first() is some(first)
      and rows.any(row => row.rower_id == id and is_long_wait(row.time, first.time, settings)) {
    section.no_force_before == first.time
  } else {
    section.no_force_before is none
  }

  claim if forces.last() is some(last)
      and rows.any(row => row.rower_id == id and is_long_wait(last.time, row.time, settings)) {
    section.no_force_after == last.time
  } else {
    section.no_force_after is none
  }
}

spec fn is_long_wait(from: Timestamp, to: Timestamp, settings: Settings) -> Bool {
  2 * (to.units - from.units) * settings.rate.units > 3 * 1_000_000 * 1_000_000
}

pub data PieceOptions { min_strokes: MinStrokes, is_same_clock: Bool }

pub fn text(sections: [Section], base: Base, piece_options: PieceOptions?) -> Text {
  rowers = rowers_in(sections)
  var parts = sections.map(section => section.heading() + stroke_table(section.strokes, base))
  parts.push("Averages\n" + averages_table(rowers))
  options = piece_options else return parts.join("\n")

  if options.is_same_clock {
    parts.append(piece_tables(rowers, "", options.min_strokes))
  } else {
    for file_name, crew in crews_by_file(sections, rowers) {
      place = " in {printf.replace_control_chars(file_name)}"
      parts.append(piece_tables(crew, place, options.min_strokes))
    }
  }

  parts.join("\n")
}

fn Section.heading(self) -> Text {
  title = if @rower_id is :of_file(_) { @file_name } else { "{@rower} in {@file_name}" }
  counts = "{@sample_count.with_noun("sample", "samples")}, {@gap_count.with_noun("gap", "gaps")}"
  var heading = "{printf.replace_control_chars(title)}: {counts}\n"
  if @gap_count * 2 > @sample_count {
    heading += "Most samples are followed by a gap. Check --rate, and that times are in seconds.\n"
  }

  if @is_rate_too_low {
    heading += "Most samples come too soon for --rate, so gaps may be missed. "
    heading += "Check --rate, and the rower column.\n"
  }

  if @no_force_before is some(time) {
    heading += "No force before {seconds(time)} s. Check the sensor.\n"
  }

  if @no_force_after is some(time) {
    heading += "No force after {seconds(time)} s. Check the sensor.\n"
  }

  heading
}

fn stroke_table(strokes: [Stroke], base: Base) -> Text {
  if strokes.is_empty() {
    return "No strokes: no reading is above the high threshold.\n"
  }

  var rows: List<List<Text>> = [
    ["stroke", "start s", "duration s", "peak N", "impulse N·s", "strokes/min"],
  ]
  for at, stroke in strokes {
    var row: List<Text> = ["{at + 1}"]
    row.append(stroke_cells(stroke, mean_cycle(strokes, at, base)))
    rows.push(row)
  }

  unicode.format_table(rows, [:right; 6])
}

fn stroke_cells(stroke: Stroke, cycle: Mean) -> List<Text> {
  proved require cycle.fits_in_int()

  match stroke {
    :counted(found, _) => [
      seconds(found.start),
      seconds(found.duration()),
      figures.newtons(Mean.single(found.peak.units)),
      figures.newton_seconds(Mean.single(found.impulse)),
      figures.per_minute(cycle),
    ]
    :left_out(seen_at, flaws) => {
      reasons = flaws.map(reason).join("; ")
      [seconds(seen_at), absent, absent, absent, absent, "left out: {reasons}"]
    }
  }
}

fn reason(flaw: Flaw) -> Text {
  match flaw {
    :cut_by_start => "cut off by the start of the recording"
    :cut_by_end => "cut off by the end of the recording"
    :gaps([gap]) => "gap from {seconds(gap.from)} to {seconds(gap.to)} s"
    :gaps(gaps) =>
      "{gaps.size} gaps between {seconds(gaps[0].from)} and {seconds(gaps[gaps.size - 1].to)} s"
    :too_short(duration) => "too short, at {seconds(duration)} s"
    :too_long(duration) => "too long, at {seconds(duration)} s"
  }
}

fn seconds(time: Seconds) -> Text { figures.seconds(Mean.single(time.units)) }

// One rower's strokes from all the files.
type Rower { id: RowerId, name: Text, strokes: List<Stroke> = [] }

// The strokes in this rower's own sections, in order.
spec fn strokes_of(rower_id: RowerId, sections: [Section]) -> [Stroke] {
  claim if sections.all(other => other.rower_id != rower_id) { result.is_empty() }

  section = sections.last() else return []
  strokes_of(rower_id, sections[..sections.size - 1])
    + if section.rower_id == rower_id { section.strokes } else { [] }
}

// The rower has all of their own strokes, nobody else's, and the name from one of their sections.
spec fn is_rower_in(sections: [Section], rower: Rower) -> Bool {
  rower.strokes == strokes_of(rower.id, sections)
    and any section in sections { section.rower_id == rower.id and section.rower == rower.name }
}

fn rowers_in(sections: [Section]) -> List<Rower> {
  claim every rower in result { is_rower_in(sections, rower) }

  // Everyone is listed, once.
  claim every section in sections {
    any rower in result { rower.id == section.rower_id }
  }

  claim every later in 0..result.size {
    every earlier in 0..later { result[earlier].id != result[later].id }
  }

  var rowers = Map<RowerId, Rower>()
  for at, section in sections {
    invariant every id, rower in rowers { rower.id == id and is_rower_in(sections[..at], rower) }
    invariant every done in sections[..at] { rowers.has(done.rower_id) }

    id = section.rower_id
    edit rower = rowers.get_or_insert(id, Rower { id, name: section.rower })
    rower.strokes.extend(section.strokes)
  }

  rowers.values()
}

fn averages_table(rowers: [Rower]) -> Text { rower_table(averages_rows(rowers)) }

// The headings, and then a row for each rower.
fn averages_rows(rowers: [Rower]) -> List<List<Text>> {
  claim result.size == rowers.size + 1

  var rows: List<List<Text>> = [
    ["rower", "counted", "left out", "duration s", "peak N", "impulse N·s", "strokes/min"],
  ]
  for rower in rowers {
    means = Averages.of(rower.strokes)
    rows.push([
      rower.name,
      "{means.duration.count}",
      "{rower.strokes.size - means.duration.count}",
      figures.seconds(means.duration),
      figures.newtons(means.peak),
      figures.newton_seconds(means.impulse),
      figures.per_minute(means.cycle),
    ])
  }

  rows
}

fn rower_table(rows: [List<Text>]) -> Text {
  unicode.format_table(rows, [:left, :right, :right, :right, :right, :right, :right, :right])
}

spec fn is_rower_of(section: Section, rower: Rower) -> Bool {
  rower.id == section.rower_id and rower.strokes == section.strokes
}

spec fn is_in_crew(section: Section, crews: Map<Text, List<Rower>>) -> Bool {
  crews.get(section.file_name) is some(crew) and any rower in crew { is_rower_of(section, rower) }
}

// No file has two sections for one rower.
spec fn has_no_repeat(sections: [Section]) -> Bool {
  every later in 0..sections.size {
    every earlier in 0..later {
      sections[earlier].file_name != sections[later].file_name
        or sections[earlier].rower_id != sections[later].rower_id
    }
  }
}

// Returns each file's rowers, in the order and spelling of `rowers`, with their strokes in that
// file.
fn crews_by_file(sections: [Section], rowers: [Rower]) -> Map<Text, List<Rower>> {
  proved require every rower in rowers { is_rower_in(sections, rower) }

  // No file's crew has strokes from another file, or under another rower.
  claim every file_name, crew in result {
    every rower in crew {
      any section in sections {
        section.file_name == file_name and is_rower_of(section, rower)
      }
    }
  }

  // Nobody is missing from their file's crew.
  claim every section in sections {
    if rowers.any(rower => rower.id == section.rower_id) { is_in_crew(section, result) }
  }

  // Nobody is in it twice, which `tables_add_up` needs.
  claim if has_no_repeat(sections) and lists_each_once(rowers) {
    every _, crew in result { lists_each_once(crew) }
  }

  var crews = Map<Text, List<Rower>>()
  for section in sections { crews[section.file_name] = [] }  // This keeps the files in order.

  by_rower = sections.group_by(section => section.rower_id)
  for at, rower in rowers {
    invariant every section in sections {
      if rowers[..at].any(done => done.id == section.rower_id) { is_in_crew(section, crews) }
    }

    invariant every _, crew in crews {
      every member in crew { rowers[..at].any(done => done.id == member.id) }
    }

    own = by_rower.get(rower.id) else never
    prove if has_no_repeat(sections) { has_no_repeat(own) }
    for added, section in own {
      invariant every other in sections {
        if rowers[..at].any(done => done.id == other.rower_id) { is_in_crew(other, crews) }
      }

      invariant every done in own[..added] { is_in_crew(done, crews) }
      invariant every file_name, crew in crews {
        every member in crew {
          rowers[..at].any(done => done.id == member.id)
            or (member.id == rower.id and own[..added].any(done => done.file_name == file_name))
        }
      }

      in_file = Rower { id: rower.id, name: rower.name, strokes: section.strokes }
      crews.get_or_insert(section.file_name, []).push(in_file)
    }
  }

  crews
}

// Returns a table for each piece, and then one for any other strokes. `place` goes in the headings.
fn piece_tables(crew: [Rower], place: Str, min_strokes: MinStrokes) -> List<Text> {
  outing = Outing.of(boat_strokes(crew), min_strokes)
  var parts = List<Text>()
  for at, piece in outing.pieces {
    (first, last) = (piece[0].stroke.start(), piece[piece.size - 1].stroke.start())
    heading = "Piece {at + 1}{place}: {seconds(first)} to {seconds(last)} s\n"
    parts.push(heading + piece_table(crew_over(crew, piece)))
  }

  if outing.pieces.is_empty() { parts.push("No pieces{place}\n") }
  if not outing.outside.is_empty() {
    parts.push("Outside pieces{place}\n" + averages_table(crew_over(crew, outing.outside)))
  }

  parts
}

spec fn lists_each_once(crew: [Rower]) -> Bool {
  every later in 0..crew.size {
    every earlier in 0..later { crew[earlier].id != crew[later].id }
  }
}

fn boat_strokes(crew: [Rower]) -> List<BoatStroke> {
  claim if lists_each_once(crew) {
    every rower in crew { rowed_by(rower.id, result) == rower.strokes }
  }

  var strokes = List<BoatStroke>()
  for at, rower in crew {
    invariant if lists_each_once(crew) {
      every seat, other in crew {
        rowed_by(other.id, strokes) == if seat < at { other.strokes } else { [] }
      }
    }

    strokes.append(rower.strokes.map(stroke => BoatStroke { rower_id: rower.id, stroke }))
  }

  strokes
}

// Returns the same rowers, each with just their own among these strokes.
fn crew_over(crew: [Rower], strokes: [BoatStroke]) -> List<Rower> {
  claim result.size == crew.size
  claim every at, rower in result {
    rower.id == crew[at].id
      and rower.name == crew[at].name
      and rower.strokes == rowed_by(rower.id, strokes)
  }

  by_rower = strokes.group_by(rowed => rowed.rower_id)
  crew.map(rower => Rower {
    id: rower.id,
    name: rower.name,
    strokes: if by_rower.get(rower.id) is some(own) { own.map(rowed => rowed.stroke) } else { [] },
  })
}

// Whatever is added up over a rower's strokes, the tables' totals come to the whole. That covers
// each count and total that `Averages.of` claims.
pub proof fn tables_add_up(
  crew: [Rower],
  min_strokes: MinStrokes,
  rower: Rower,
  value_of: fn(Stroke) -> Int,
) {
  spec outing = Outing.of(boat_strokes(crew), min_strokes)

  require lists_each_once(crew) and crew.has(rower)

  claim outing.pieces.sum(piece => rowed_by(rower.id, piece).sum(value_of))
      + rowed_by(rower.id, outing.outside).sum(value_of)
    == rower.strokes.sum(value_of)

  outing_adds_up(boat_strokes(crew), min_strokes, rower.id, value_of)
}

fn piece_table(rowers: [Rower]) -> Text {
  impulses = rowers.map(rower => Averages.of(rower.strokes).impulse)
  top = Mean.highest(impulses)

  var rows = averages_rows(rowers)
  rows[0].push("% of top")
  for at, impulse in impulses { rows[at + 1].push(figures.percentage(impulse, top)) }
  rower_table(rows)
}
