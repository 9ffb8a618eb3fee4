// Measures one whole pull. Force is taken to run in a straight line from each sample to the next.
import ./means { Amount }
import ./pulls { Pull, Thresholds, is_pull }
import ./samples { Force, Sample, Seconds, Timestamp, is_in_order }

// An impulse counts half micronewton-microseconds, so that trapezoids add up with no rounding.
pub type Impulse = Amount
pub const newton_second = 2_000_000_000_000

pub data Measurement { start: Timestamp, end: Timestamp, peak: Force, impulse: Impulse }

pub fn Measurement.duration(self) -> Seconds { @end - @start }

// Returns the point where the line between two samples is at `level`, with its time rounded down.
fn crossing(before: Sample, after: Sample, level: Force) -> Sample {
  proved require before.time < after.time
  proved require before.force <= level < after.force or before.force >= level > after.force
  claim is_crossing(before, after, level, result.time) and result.force == level

  part = (level - before.force).units.abs()
  whole = (after.force - before.force).units.abs()
  elapsed = i128((after.time - before.time).units) * part / whole
  Sample { time: before.time + Seconds.units(Int(elapsed)), force: level }
}

// The line between the samples reaches `level` in the microsecond that begins at `time`.
spec fn is_crossing(before: Sample, after: Sample, level: Force, time: Timestamp) -> Bool {
  step = after.time.units - before.time.units
  elapsed = time.units - before.time.units
  part = (level.units - before.force.units).abs()
  whole = (after.force.units - before.force.units).abs()
  0 <= elapsed < step and elapsed * whole <= step * part < (elapsed + 1) * whole
}

fn trapezoid(left: Sample, right: Sample) -> Impulse {
  claim result == area_between(left, right)
  claim if left.time <= right.time { result.abs() <= largest_area(left, right) }

  i128((left.force + right.force).units) * (right.time - left.time).units
}

spec fn area_between(left: Sample, right: Sample) -> Int {
  (left.force.units + right.force.units) * (right.time.units - left.time.units)
}

// The area if force were at its limit for the whole time. This is why an impulse can't overflow.
spec fn largest_area(left: Sample, right: Sample) -> Int {
  2 * 1_000_000_000_000_000 * (right.time.units - left.time.units)
}

// The area under the samples from the one at `first` to the one at `last`.
spec fn area_under(samples: [Sample], first: Int, last: Int) -> Int {
  if not (0 <= first < last < samples.size) { return 0 }
  area_under(samples, first, last - 1) + area_between(samples[last - 1], samples[last])
}

pub spec fn is_measurement_of(
  samples: [Sample],
  thresholds: Thresholds,
  pull: Pull,
  found: Measurement,
) -> Bool {
  (rise, fall) = (pull.rise, pull.fall)
  0 < rise
    and fall < samples.size
    and is_crossing(samples[rise - 1], samples[rise], thresholds.high, found.start)
    and is_crossing(samples[fall - 1], samples[fall], thresholds.low, found.end)
    and (every at in rise..fall { samples[at].force <= found.peak })
    and (any at in rise..fall { samples[at].force == found.peak })
    and found.impulse
      == area_between(Sample { time: found.start, force: thresholds.high }, samples[rise])
        + area_under(samples, rise, fall - 1)
        + area_between(samples[fall - 1], Sample { time: found.end, force: thresholds.low })
}

pub fn measure(samples: [Sample], thresholds: Thresholds, pull: Pull) -> Measurement {
  proved require is_in_order(samples) and is_pull(samples, thresholds, pull)
  proved require pull.lead_in > 0 and pull.fall < samples.size
  claim is_measurement_of(samples, thresholds, pull, result)

  (first, last) = (samples[pull.rise], samples[pull.fall - 1])
  start = crossing(samples[pull.rise - 1], first, thresholds.high)
  end = crossing(last, samples[pull.fall], thresholds.low)

  var peak = first.force, inner: Impulse = 0
  for at in pull.rise + 1..pull.fall {
    invariant inner == area_under(samples, pull.rise, at - 1)
    invariant inner.abs() <= largest_area(first, samples[at - 1])

    inner += trapezoid(samples[at - 1], samples[at])
    peak = max(peak, samples[at].force)
  }

  impulse = trapezoid(start, first) + inner + trapezoid(last, end)
  Measurement { start: start.time, end: end.time, peak, impulse }
}
