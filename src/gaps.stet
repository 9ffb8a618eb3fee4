// Decides where samples are missing, given the sampling rate that the coach stated.
import ./samples { Curve, Sample, Timestamp }

pub type Hertz = Decimal(6)
pub type SamplingRate = Hertz where it > 0, "has to be above 0"

// The times of the samples on either side of a gap.
pub data Gap { from: Timestamp, to: Timestamp }

// The longest step between samples is one and a half sampling periods, which is halfway between a
// step that's on time and one with a sample missing. It's in microseconds times microhertz.
const longest_step = 1_500_000_000_000

fn is_overdue(from: Timestamp, to: Timestamp, rate: SamplingRate) -> Bool {
  i128((to - from).units) * rate.units > longest_step
}

pub fn is_gap(before: Sample, after: Sample, rate: SamplingRate) -> Bool {
  claim result
    == (2 * (after.time.units - before.time.units) * rate.units > 3 * 1_000_000 * 1_000_000)

  is_overdue(before.time, after.time, rate)
}

// Say that two samples were due `periods` apart, and jitter changed that by less than half a
// period. Then the jitter neither looks like a missing sample nor hides one.
pub proof fn jitter_is_told_from_loss(
  before: Sample,
  after: Sample,
  rate: SamplingRate,
  periods: Int,
) {
  spec period = 1_000_000 * 1_000_000
  spec jitter = (after.time.units - before.time.units) * rate.units - periods * period
  claim if -period < 2 * jitter < period { is_gap(before, after, rate) == (periods > 1) }
}

// There's no gap anywhere from the sample at `first` to the one at `last`.
pub spec fn is_unbroken(samples: [Sample], first: Int, last: Int, rate: SamplingRate) -> Bool {
  0 <= first
    and last < samples.size
    and every at in first..last { not is_gap(samples[at], samples[at + 1], rate) }
}

// The gaps from the sample at `first` to the one at `last`, in order.
pub spec fn gaps_between(samples: [Sample], first: Int, last: Int, rate: SamplingRate) -> [Gap] {
  if not (0 <= first < last < samples.size) { return [] }
  (before, after) = (samples[last - 1], samples[last])
  gaps_between(samples, first, last - 1, rate)
    + if is_gap(before, after, rate) { [Gap { from: before.time, to: after.time }] } else { [] }
}

pub fn find_gaps(samples: [Sample], first: Size, last: Int, rate: SamplingRate) -> List<Gap> {
  require last < samples.size
  claim result == gaps_between(samples, first, last, rate)
  claim result.is_empty() == is_unbroken(samples, first, last, rate)

  var gaps = List<Gap>()
  for at in first..last {
    if is_gap(samples[at], samples[at + 1], rate) {
      gaps.push(Gap { from: samples[at].time, to: samples[at + 1].time })
    }
  }

  gaps
}

// A gap is listed just if it's the step between two neighboring samples there, and that's too long.
pub proof fn listed_gaps_are_the_real_ones(
  samples: [Sample],
  first: Int,
  last: Int,
  rate: SamplingRate,
  gap: Gap,
) {
  require 0 <= first and last < samples.size
  claim gaps_between(samples, first, last, rate).has(gap) == any at in first..last {
    gap.from == samples[at].time
      and gap.to == samples[at + 1].time
      and is_gap(samples[at], samples[at + 1], rate)
  }
}

// Returns the time of the first force, if the sensor had gone without one for as long as a gap.
pub fn no_force_before(curve: Curve, rate: SamplingRate) -> Timestamp? {
  first = try curve.samples.first()
  if is_overdue(try curve.earliest, first.time, rate) { first.time } else { none }
}

// Returns the time of the last force, if the sensor then went without one for as long as a gap.
pub fn no_force_after(curve: Curve, rate: SamplingRate) -> Timestamp? {
  last = try curve.samples.last()
  if is_overdue(last.time, try curve.latest, rate) { last.time } else { none }
}

// A step is short if two of them together aren't a gap, so that a lost sample would go unseen. That
// makes it 0.75 of a sampling period or less.
fn is_short(before: Sample, after: Sample, rate: SamplingRate) -> Bool {
  i128((after.time - before.time).units) * rate.units <= longest_step / 2
}

// More than half of the steps between neighboring samples are 0.75 of a period or less.
pub spec fn is_mostly_short(samples: [Sample], rate: SamplingRate) -> Bool {
  samples.size > 1 and 2 * short_steps(samples, samples.size - 1, rate) > samples.size - 1
}

// The number of short steps up to the sample at `last`.
spec fn short_steps(samples: [Sample], last: Int, rate: SamplingRate) -> Int {
  if not (0 < last < samples.size) { return 0 }
  step = samples[last].time.units - samples[last - 1].time.units
  short_steps(samples, last - 1, rate)
    + if 4 * step * rate.units <= 3 * 1_000_000 * 1_000_000 { 1 } else { 0 }
}

pub fn rate_looks_too_low(samples: [Sample], rate: SamplingRate) -> Bool {
  claim result == is_mostly_short(samples, rate)

  if samples.is_empty() { return false }
  var short_count = 0
  for at in 1..samples.size {
    if is_short(samples[at - 1], samples[at], rate) { short_count += 1 }
  }

  short_count * 2 > samples.size - 1
}

// If the stated rate is so low that no lost sample would leave a gap, the coach is told. This takes
// the samples to be evenly spaced, `step` microseconds apart.
pub proof fn hidden_losses_get_a_warning(samples: [Sample], rate: SamplingRate, step: Int) {
  require samples.size > 2
  require every at in 1..samples.size {
    samples[at].time.units - samples[at - 1].time.units == step
  }

  claim is_mostly_short(samples, rate) == not is_gap(samples[0], samples[2], rate)
}
