// Sums up one recording, which is one rower's readings in one file.
import ./gaps {
  find_gaps, gaps_between, is_mostly_short, no_force_after, no_force_before, rate_looks_too_low,
}
import ./recordings { Recording, Row, RowerId, are_recordings_of, samples_of }
import ./samples { Timestamp }
import ./strokes { Settings, Stroke, find_strokes }

// All that the report needs of one recording, so that its samples can be dropped.
pub type Section {
  pub readonly rower_id: RowerId,
  pub readonly rower: Text,
  pub readonly file_name: Text,
  pub readonly sample_count: Size,
  pub readonly gap_count: Size,
  pub readonly is_rate_too_low: Bool,
  pub readonly no_force_before: Timestamp?,
  pub readonly no_force_after: Timestamp?,
  pub readonly strokes: List<Stroke>,
}

pub fn Section.of(recording: Recording, file_name: Str, settings: Settings) -> Section {
  spec count = recording.curve.samples.size
  claim result.rower_id == recording.rower_id and result.rower == recording.rower
  claim result.strokes == find_strokes(recording.curve, settings)
  claim result.sample_count == count
    and result.gap_count == gaps_between(recording.curve.samples, 0, count - 1, settings.rate).size
  claim result.is_rate_too_low == is_mostly_short(recording.curve.samples, settings.rate)

  samples = recording.curve.samples
  Section {
    rower_id: recording.rower_id,
    rower: recording.rower,
    file_name,
    sample_count: samples.size,
    gap_count: find_gaps(samples, 0, samples.size - 1, settings.rate).size,
    is_rate_too_low: rate_looks_too_low(samples, settings.rate),
    no_force_before: no_force_before(recording.curve, settings.rate),
    no_force_after: no_force_after(recording.curve, settings.rate),
    strokes: find_strokes(recording.curve, settings),
  }
}

// A recording is marked with the time of its first or last force just when one of its rower's own
// rows is over 1.5 periods beyond that. So a dead sensor is neither missed nor taken for another's.
pub proof fn dead_sensors_are_marked(
  rows: [Row],
  recordings: [Recording],
  at: Size,
  file_name: Str,
  settings: Settings,
) {
  require are_recordings_of(rows, recordings) and at < recordings.size

  spec id = recordings[at].rower_id
  spec forces = samples_of(id, rows)
  spec section = Section.of(recordings[at], file_name, settings)

  claim if forces.first() is some(first)
      and rows.any(row => row.rower_id == id and is_long_wait(row.time, first.time, settings)) {
    section.no_force_before == first.time
  } else {
    section.no_force_before is none
  }

  claim if forces.last() is some(last)
      and rows.any(row => row.rower_id == id and is_long_wait(last.time, row.time, settings)) {
    section.no_force_after == last.time
  } else {
    section.no_force_after is none
  }
}

spec fn is_long_wait(from: Timestamp, to: Timestamp, settings: Settings) -> Bool {
  2 * (to.units - from.units) * settings.rate.units > 3 * 1_000_000 * 1_000_000
}
