// Writes the text of the coach's report.
import printf
import unicode
import ./averages { Averages }
import ./crews { boat_strokes, crew_over, crews_by_file }
import ./figures { absent }
import ./flaws { Flaw }
import ./means { Mean }
import ./pieces { MinStrokes, Outing }
import ./rowers { Rower, rowers_in }
import ./samples { Seconds }
import ./sections { Section }
import ./stopwatch { Base, mean_cycle }
import ./strokes { Stroke }
import ./warnings { Warning }

pub data PieceOptions { min_strokes: MinStrokes, is_same_clock: Bool }

pub fn text(sections: [Section], base: Base, piece_options: PieceOptions?) -> Text {
  rowers = rowers_in(sections)
  var parts =
    sections.map(section => section_heading(section) + stroke_table(section.strokes, base))
  parts.push("Averages\n" + averages_table(rowers))
  options = piece_options else return parts.join("\n")

  if options.is_same_clock {
    parts.append(outing_parts(rowers, "", options.min_strokes))
  } else {
    for file_name, crew in crews_by_file(sections, rowers) {
      place = " in {printf.replace_control_chars(file_name)}"
      parts.append(outing_parts(crew, place, options.min_strokes))
    }
  }

  parts.join("\n")
}

// Returns a table for each piece, and then one for any other strokes. `place` goes in the headings.
fn outing_parts(crew: [Rower], place: Str, min_strokes: MinStrokes) -> List<Text> {
  outing = Outing.of(boat_strokes(crew), min_strokes)
  var parts = List<Text>()
  for at, piece in outing.pieces {
    (first, last) = (piece[0].stroke.start(), piece[piece.size - 1].stroke.start())
    heading = "Piece {at + 1}{place}: {seconds(first)} to {seconds(last)} s\n"
    parts.push(heading + comparison_table(crew_over(crew, piece)))
  }

  if outing.pieces.is_empty() { parts.push("No pieces{place}\n") }
  if not outing.outside.is_empty() {
    parts.push("Outside pieces{place}\n" + averages_table(crew_over(crew, outing.outside)))
  }

  parts
}

fn averages_table(rowers: [Rower]) -> Text {
  var rows: List<List<Text>> = [averages_headings]
  for rower in rowers { rows.push(averages_cells(rower, Averages.of(rower.strokes))) }
  rower_table(rows)
}

// A piece's table has the averages, and each rower's mean impulse as a percentage of the highest.
fn comparison_table(rowers: [Rower]) -> Text {
  all_means = rowers.map(rower => Averages.of(rower.strokes))
  top = Mean.highest(all_means.map(means => means.impulse))

  var rows: List<List<Text>> = [averages_headings + ["% of top"]]
  for at, means in all_means {
    rows.push(averages_cells(rowers[at], means) + [figures.percentage(means.impulse, top)])
  }

  rower_table(rows)
}

const averages_headings: List<Text> = [
  "rower", "counted", "left out", "duration s", "peak N", "impulse N·s", "strokes/min",
]

fn averages_cells(rower: Rower, means: Averages) -> List<Text> {
  proved require means.cycle.fits_in_int()

  [
    rower.name,
    "{means.duration.count}",
    "{rower.strokes.size - means.duration.count}",
    figures.seconds(means.duration),
    figures.newtons(means.peak),
    figures.newton_seconds(means.impulse),
    figures.per_minute(means.cycle),
  ]
}

fn rower_table(rows: [List<Text>]) -> Text {
  unicode.format_table(rows, [:left, :right, :right, :right, :right, :right, :right, :right])
}

fn section_heading(section: Section) -> Text {
  file_name = section.file_name
  title = if section.rower_id is :of_file(_) { file_name } else { "{section.rower} in {file_name}" }
  samples = section.sample_count.with_noun("sample", "samples")
  gaps = section.gap_count.with_noun("gap", "gaps")

  var heading = "{printf.replace_control_chars(title)}: {samples}, {gaps}\n"
  for warning in section.warnings { heading += "{warning_line(warning)}\n" }
  heading
}

fn warning_line(warning: Warning) -> Text {
  match warning {
    :mostly_gaps =>
      "Most samples are followed by a gap. Check --rate, and that times are in seconds."
    :rate_too_low => "Most samples come too soon for --rate, so gaps may be missed. "
      + "Check --rate, and the rower column."
    :no_force_before(time) => "No force before {seconds(time)} s. Check the sensor."
    :no_force_after(time) => "No force after {seconds(time)} s. Check the sensor."
  }
}

fn stroke_table(strokes: [Stroke], base: Base) -> Text {
  if strokes.is_empty() {
    return "No strokes: no reading is above the high threshold.\n"
  }

  var rows: List<List<Text>> = [
    ["stroke", "start s", "duration s", "peak N", "impulse N·s", "strokes/min"],
  ]
  for at, stroke in strokes {
    var row: List<Text> = ["{at + 1}"]
    row.append(stroke_cells(stroke, mean_cycle(strokes, at, base)))
    rows.push(row)
  }

  unicode.format_table(rows, [:right; 6])
}

fn stroke_cells(stroke: Stroke, cycle: Mean) -> List<Text> {
  proved require cycle.fits_in_int()

  match stroke {
    :counted(found, _) => [
      seconds(found.start),
      seconds(found.duration()),
      figures.newtons(Mean.single(found.peak.units)),
      figures.newton_seconds(Mean.single(found.impulse)),
      figures.per_minute(cycle),
    ]
    :left_out(seen_at, flaws) => {
      reasons = flaws.map(reason).join("; ")
      [seconds(seen_at), absent, absent, absent, absent, "left out: {reasons}"]
    }
  }
}

fn reason(flaw: Flaw) -> Text {
  match flaw {
    :cut_by_start => "cut off by the start of the recording"
    :cut_by_end => "cut off by the end of the recording"
    :gaps([gap]) => "gap from {seconds(gap.from)} to {seconds(gap.to)} s"
    :gaps(gaps) =>
      "{gaps.size} gaps between {seconds(gaps[0].from)} and {seconds(gaps[gaps.size - 1].to)} s"
    :too_short(duration) => "too short, at {seconds(duration)} s"
    :too_long(duration) => "too long, at {seconds(duration)} s"
  }
}

fn seconds(time: Seconds) -> Text { figures.seconds(Mean.single(time.units)) }
