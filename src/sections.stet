// Sums up one recording, which is one rower's readings in one file.
import ./gaps { find_gaps, gaps_between }
import ./recordings { Recording, RowerId }
import ./strokes { Settings, Stroke, find_strokes }
import ./warnings { Warning, find_warnings }

// All that the report needs of one recording, so that its samples can be dropped.
pub type Section {
  pub readonly rower_id: RowerId,
  pub readonly rower: Text,
  pub readonly file_name: Text,
  pub readonly sample_count: Size,
  pub readonly gap_count: Size,
  pub readonly warnings: List<Warning>,
  pub readonly strokes: List<Stroke>,
}

pub fn Section.of(recording: Recording, file_name: Str, settings: Settings) -> Section {
  spec count = recording.curve.samples.size
  claim result.rower_id == recording.rower_id and result.rower == recording.rower
  claim result.strokes == find_strokes(recording.curve, settings)
  claim result.sample_count == count
    and result.gap_count == gaps_between(recording.curve.samples, 0, count - 1, settings.rate).size
  claim result.warnings == find_warnings(recording.curve, result.gap_count, settings.rate)

  samples = recording.curve.samples
  gap_count = find_gaps(samples, 0, samples.size - 1, settings.rate).size
  Section {
    rower_id: recording.rower_id,
    rower: recording.rower,
    file_name,
    sample_count: samples.size,
    gap_count,
    warnings: find_warnings(recording.curve, gap_count, settings.rate),
    strokes: find_strokes(recording.curve, settings),
  }
}
