// What the end-to-end tests share. They run the real main on a simulated machine, where they write
// its files and read its report.
import server/scenarios { write_file }
import /src/main
import /src/samples { Seconds }

pub const high_4_low_2 = "--high 4 --low 2"
pub const high_100_low_50 = "--high 100 --low 50"

pub fn with_tool(scene: fn()) { scenarios.run(main.main, autostart: false, scene) }

// Writes a file whose lines are given with spaces between them.
pub fn write_lines(path: Str, lines: Str) {
  write_file(path, lines.words().list().join("\n") + "\n")
}

// Writes a file with each rower's forces, and their rows mixed. Forces are given as in "0 5 _ 0",
// where _ has no row, and are `step` apart from `start`. A lone rower with no name has no column.
pub fn write_crew(path: Str, crew: [(Str, Str)], start: Seconds = 0, step: Seconds = 1) {
  is_named = crew[0].0 != ""
  var lines: Text = if is_named { "time,rower,force" } else { "time,force" }
  for at in 0..crew[0].1.words().count() {
    time = (start + step * at).text().without_trailing_zeros()
    for (rower, forces) in crew {
      force = forces.words().list()[at]
      if force == "_" { continue }
      lines += if is_named { " {time},{rower},{force}" } else { " {time},{force}" }
    }
  }

  write_lines(path, lines)
}

// Writes a file with no rower column.
pub fn write_forces(path: Str, forces: Str, start: Seconds = 0, step: Seconds = 1) {
  write_crew(path, [("", forces)], start, step)
}

pub fn is_stroke_row(line: Str) -> Bool { line.starts_with(" ") }
pub fn is_counted_row(line: Str) -> Bool { is_stroke_row(line) and not line.contains("left out") }

// Returns the table of averages without its title, and then each part that --pieces adds.
pub fn summary_tables(report: Str) -> List<Str> {
  (_, rest) = report.cut_text("\nAverages\n")
  (rest else panic("a report has averages")).split_text("\n\n").list()
}

pub fn single_spaced(line: Str) -> Text { line.words().list().join(" ") }
