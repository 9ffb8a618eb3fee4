// Decides what to warn of under a recording's heading, and report.stet has the words. The warnings
// about a whole file go to standard error, and are in main.stet.
import ./gaps { SamplingRate, is_gap, is_long_wait, is_overdue, is_short }
import ./recordings { Recording, Row, are_recordings_of, samples_of }
import ./samples { Curve, Sample, Timestamp }

pub type Warning =
  | mostly_gaps                 // More than half of the samples are followed by a gap.
  | rate_too_low                // More than half of the steps are 0.75 of a period or less.
  | no_force_before(Timestamp)  // The first force, at this time, is over 1.5 periods after a row.
  | no_force_after(Timestamp)   // The last force, at this time, is over 1.5 periods before a row.

// Returns the warnings in the order that they're printed. `gap_count` is the curve's own.
pub fn find_warnings(curve: Curve, gap_count: Size, rate: SamplingRate) -> List<Warning> {
  claim result.count_of(:rate_too_low) == if is_mostly_short(curve.samples, rate) { 1 } else { 0 }

  var warnings = List<Warning>()
  if gap_count * 2 > curve.samples.size { warnings.push(:mostly_gaps) }
  if rate_looks_too_low(curve.samples, rate) { warnings.push(:rate_too_low) }
  if no_force_before(curve, rate) is some(time) { warnings.push(:no_force_before(time)) }
  if no_force_after(curve, rate) is some(time) { warnings.push(:no_force_after(time)) }
  warnings
}

fn rate_looks_too_low(samples: [Sample], rate: SamplingRate) -> Bool {
  claim result == is_mostly_short(samples, rate)

  if samples.is_empty() { return false }
  var short_count = 0
  for at in 1..samples.size {
    if is_short(samples[at - 1], samples[at], rate) { short_count += 1 }
  }

  short_count * 2 > samples.size - 1
}

// Returns the time of the first force, if the sensor had gone without one for as long as a gap.
fn no_force_before(curve: Curve, rate: SamplingRate) -> Timestamp? {
  first = try curve.samples.first()
  if is_overdue(try curve.earliest, first.time, rate) { first.time } else { none }
}

// Returns the time of the last force, if the sensor then went without one for as long as a gap.
fn no_force_after(curve: Curve, rate: SamplingRate) -> Timestamp? {
  last = try curve.samples.last()
  if is_overdue(last.time, try curve.latest, rate) { last.time } else { none }
}

// More than half of the steps between neighboring samples are 0.75 of a period or less.
spec fn is_mostly_short(samples: [Sample], rate: SamplingRate) -> Bool {
  samples.size > 1 and 2 * short_steps(samples, samples.size - 1, rate) > samples.size - 1
}

// The number of steps of 3/4 of a period or less, up to the sample at `last`. This restates
// `is_short` on purpose, in the units of `is_long_wait`.
spec fn short_steps(samples: [Sample], last: Int, rate: SamplingRate) -> Int {
  if not (0 < last < samples.size) { return 0 }
  step = samples[last].time.units - samples[last - 1].time.units
  short_steps(samples, last - 1, rate)
    + if 4 * step * rate.units <= 3 * 1_000_000 * 1_000_000 { 1 } else { 0 }
}

// If the stated rate is so low that no lost sample would leave a gap, the coach is told. This takes
// the samples to be evenly spaced, `step` microseconds apart.
pub proof fn hidden_losses_get_a_warning(samples: [Sample], rate: SamplingRate, step: Int) {
  require samples.size > 2
  require every at in 1..samples.size {
    samples[at].time.units - samples[at - 1].time.units == step
  }

  claim is_mostly_short(samples, rate) == not is_gap(samples[0], samples[2], rate)
}

// A recording is marked with the time of its first or last force just when one of its rower's own
// rows is over 1.5 periods beyond that. So a dead sensor is neither missed nor taken for another's.
pub proof fn dead_sensors_are_marked(
  rows: [Row],
  recordings: [Recording],
  at: Size,
  gap_count: Size,
  rate: SamplingRate,
) {
  require are_recordings_of(rows, recordings) and at < recordings.size

  spec id = recordings[at].rower_id
  spec forces = samples_of(id, rows)
  spec warnings = find_warnings(recordings[at].curve, gap_count, rate)
  spec late_starts = warnings.filter(warning => warning is :no_force_before(_))
  spec early_stops = warnings.filter(warning => warning is :no_force_after(_))

  claim if forces.first() is some(first)
      and rows.any(row => row.rower_id == id and is_long_wait(row.time, first.time, rate)) {
    late_starts == [:no_force_before(first.time)]
  } else {
    late_starts.is_empty()
  }

  claim if forces.last() is some(last)
      and rows.any(row => row.rower_id == id and is_long_wait(last.time, row.time, rate)) {
    early_stops == [:no_force_after(last.time)]
  } else {
    early_stops.is_empty()
  }
}
