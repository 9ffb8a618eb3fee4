// Judges the steps between samples by the sampling rate that the coach stated. One that's too long
// is a gap, where samples are missing, and one that's short could hide a lost sample.
import ./samples { Sample, Timestamp }

pub type Hertz = Decimal(6)
pub type SamplingRate = Hertz where it > 0, "has to be above 0"

// The times of the samples on either side of a gap.
pub data Gap { from: Timestamp, to: Timestamp }

// The longest step between samples is one and a half sampling periods, which is halfway between a
// step that's on time and one with a sample missing. It's in microseconds times microhertz.
const longest_step = 1_500_000_000_000

pub fn is_overdue(from: Timestamp, to: Timestamp, rate: SamplingRate) -> Bool {
  i128((to - from).units) * rate.units > longest_step
}

// The wait is over 3/2 of a sampling period. Microseconds times microhertz come to a million
// million for each period. This restates `is_overdue` on purpose, with numbers of its own, so that
// a slip there or in `longest_step` fails a proof.
pub spec fn is_long_wait(from: Timestamp, to: Timestamp, rate: SamplingRate) -> Bool {
  2 * (to.units - from.units) * rate.units > 3 * 1_000_000 * 1_000_000
}

pub fn is_gap(before: Sample, after: Sample, rate: SamplingRate) -> Bool {
  claim result == is_long_wait(before.time, after.time, rate)

  is_overdue(before.time, after.time, rate)
}

// Say that two samples were due `periods` apart, and jitter changed that by less than half a
// period. Then the jitter neither looks like a missing sample nor hides one.
pub proof fn jitter_is_told_from_loss(
  before: Sample,
  after: Sample,
  rate: SamplingRate,
  periods: Int,
) {
  spec period = 1_000_000 * 1_000_000
  spec jitter = (after.time.units - before.time.units) * rate.units - periods * period
  claim if -period < 2 * jitter < period { is_gap(before, after, rate) == (periods > 1) }
}

// There's no gap anywhere from the sample at `first` to the one at `last`.
pub spec fn is_unbroken(samples: [Sample], first: Int, last: Int, rate: SamplingRate) -> Bool {
  0 <= first
    and last < samples.size
    and every at in first..last { not is_gap(samples[at], samples[at + 1], rate) }
}

// The gaps from the sample at `first` to the one at `last`, in order.
pub spec fn gaps_between(samples: [Sample], first: Int, last: Int, rate: SamplingRate) -> [Gap] {
  if not (0 <= first < last < samples.size) { return [] }
  (before, after) = (samples[last - 1], samples[last])
  gaps_between(samples, first, last - 1, rate)
    + if is_gap(before, after, rate) { [Gap { from: before.time, to: after.time }] } else { [] }
}

pub fn find_gaps(samples: [Sample], first: Size, last: Int, rate: SamplingRate) -> List<Gap> {
  require last < samples.size
  claim result == gaps_between(samples, first, last, rate)
  claim result.is_empty() == is_unbroken(samples, first, last, rate)

  var gaps = List<Gap>()
  for at in first..last {
    if is_gap(samples[at], samples[at + 1], rate) {
      gaps.push(Gap { from: samples[at].time, to: samples[at + 1].time })
    }
  }

  gaps
}

// A gap is listed just if it's the step between two neighboring samples there, and that's too long.
pub proof fn listed_gaps_are_the_real_ones(
  samples: [Sample],
  first: Int,
  last: Int,
  rate: SamplingRate,
  gap: Gap,
) {
  require 0 <= first and last < samples.size
  claim gaps_between(samples, first, last, rate).has(gap) == any at in first..last {
    gap.from == samples[at].time
      and gap.to == samples[at + 1].time
      and is_gap(samples[at], samples[at + 1], rate)
  }
}

// A step is short if two of them together aren't a gap, so that a lost sample would go unseen. That
// makes it 0.75 of a sampling period or less.
pub fn is_short(before: Sample, after: Sample, rate: SamplingRate) -> Bool {
  i128((after.time - before.time).units) * rate.units <= longest_step / 2
}
