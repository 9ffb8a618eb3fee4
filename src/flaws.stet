// Decides whether a pull counts as a stroke, and if not, why. It has to be whole, so neither cut
// off by an end of the recording nor broken by a gap. Then it has to be neither too short nor too
// long.
import ./gaps { Gap, SamplingRate, find_gaps, gaps_between, is_unbroken }
import ./measure { Measurement }
import ./pulls { Pull, Thresholds, is_pull }
import ./samples { Sample, Seconds, is_in_order }

// The first three are breaks, which keep a pull from being whole.
pub type Flaw = cut_by_start | gaps(Gaps) | cut_by_end | too_short(Seconds) | too_long(Seconds)
pub type Gaps = List<Gap> where it.size > 0

pub type Verdict = sound(Measurement) | flawed(List<Flaw>)

pub fn judge(samples: [Sample], thresholds: Thresholds, pull: Pull, rate: SamplingRate) -> Verdict {
  proved require is_in_order(samples) and is_pull(samples, thresholds, pull)

  breaks = find_breaks(samples, pull, rate)
  if not breaks.is_empty() { return :flawed(breaks) }

  // Only a whole pull has a known duration.
  found = measure.measure(samples, thresholds, pull)
  if duration_flaw(found.duration()) is some(flaw) { :flawed([flaw]) } else { :sound(found) }
}

// A pull is whole if it was watched without a break, from a sample below the low threshold to the
// next one. That includes its lead-in: if samples are missing there, the pull may have begun unseen
// and then dipped.
pub spec fn is_whole(samples: [Sample], pull: Pull, rate: SamplingRate) -> Bool {
  pull.lead_in > 0
    and pull.fall < samples.size
    and is_unbroken(samples, pull.lead_in - 1, pull.fall, rate)
}

// The flaws are all that keeps the pull from being whole, once each, and nothing else.
pub spec fn are_breaks_of(
  samples: [Sample],
  pull: Pull,
  rate: SamplingRate,
  flaws: [Flaw],
) -> Bool {
  first = if pull.lead_in == 0 { 0 } else { pull.lead_in - 1 }
  last = if pull.fall == samples.size { pull.fall - 1 } else { pull.fall }
  real_gaps = gaps_between(samples, first, last, rate)
  flaws.count_of(:cut_by_start) == (if pull.lead_in == 0 { 1 } else { 0 })
    and flaws.count_of(:cut_by_end) == (if pull.fall == samples.size { 1 } else { 0 })
    and flaws.count(flaw => flaw is :gaps(_)) == (if real_gaps.size > 0 { 1 } else { 0 })
    and every flaw in flaws {
      match flaw {
        :cut_by_start | :cut_by_end => true
        :gaps(named) => named == real_gaps
        :too_short(_) | :too_long(_) => false
      }
    }
}

fn find_breaks(samples: [Sample], pull: Pull, rate: SamplingRate) -> List<Flaw> {
  require pull.fall <= samples.size
  claim are_breaks_of(samples, pull, rate, result)
  claim result.is_empty() == is_whole(samples, pull, rate)
  claim result.has(:cut_by_start) == (pull.lead_in == 0)
  claim result.has(:cut_by_end) == (pull.fall == samples.size)

  gaps = find_gaps(samples, max(pull.lead_in - 1, 0), min(pull.fall, samples.size - 1), rate)
  var flaws = List<Flaw>()
  if pull.lead_in == 0 { flaws.push(:cut_by_start) }
  if not gaps.is_empty() { flaws.push(:gaps(gaps)) }
  if pull.fall == samples.size { flaws.push(:cut_by_end) }
  flaws
}

// A shorter pull is a knock of the oar, and a longer one is a sensor that's stuck.
const shortest_stroke: Seconds = 0.1
const longest_stroke: Seconds = 5

fn duration_flaw(duration: Seconds) -> Flaw? {
  if duration < shortest_stroke { return :too_short(duration) }
  if duration > longest_stroke { return :too_long(duration) }
  none
}

// The specs have their own numbers, so that a slip in the constants above fails a proof.
pub spec fn is_right_duration(micros: Int) -> Bool { 100_000 <= micros <= 5_000_000 }

// This many microseconds are too few or too many for a stroke, and the flaws say just that.
pub spec fn is_wrong_duration(micros: Int, flaws: [Flaw]) -> Bool {
  match flaws {
    [:too_short(duration)] => duration.units == micros and micros < 100_000
    [:too_long(duration)] => duration.units == micros and micros > 5_000_000
    else => false
  }
}
