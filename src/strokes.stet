// Splits a curve into strokes, and either measures each one or says why it's left out.
import ./flaws { Flaw, are_breaks_of, is_right_duration, is_whole, is_wrong_duration, judge }
import ./gaps { Gap, SamplingRate, find_gaps, is_gap, is_unbroken }
import ./measure { Measurement, is_measurement_of }
import ./pulls { Pull, Thresholds, find_pulls }
import ./samples { Curve, Sample, Seconds, Timestamp }

pub data Settings { thresholds: Thresholds, rate: SamplingRate }

// The time from one stroke's start to the next one's. Anything longer is a rest.
pub type Cycle = Seconds where it <= longest_cycle
pub const longest_cycle: Seconds = 10

// Two starts this many microseconds apart have a rest between them. The claims use this, and not
// `longest_cycle`, so that a slip in that constant fails a proof.
pub spec fn makes_a_rest(micros: Int) -> Bool { micros > 10_000_000 }

// A stroke that's left out has no measurement, so there's nothing of it to average by mistake.
// - `cycle` is the time since the stroke before began, if that one counts and no gap or rest is
//   between them.
// - `seen_at` is the time of the first sample above the high threshold.
pub type Stroke =
  | counted(Measurement, cycle: Cycle?)
  | left_out(seen_at: Timestamp, flaws: List<Flaw>)

// The start that the report lists.
pub fn Stroke.start(self) -> Timestamp {
  match self {
    :counted(found, _) => found.start
    :left_out(seen_at, _) => seen_at
  }
}

// The stroke is the pull's measurement if the pull is whole and lasts from 0.1 to 5 seconds. If
// not, it has its true reasons.
spec fn is_stroke_of(samples: [Sample], settings: Settings, pull: Pull, stroke: Stroke) -> Bool {
  match stroke {
    :counted(found, _) => is_whole(samples, pull, settings.rate)
      and is_measurement_of(samples, settings.thresholds, pull, found)
      and is_right_duration(found.end.units - found.start.units)
    :left_out(seen_at, flaws) => samples.get(pull.rise)?.time == seen_at
      and if is_whole(samples, pull, settings.rate) {
        any found: Measurement {
          is_measurement_of(samples, settings.thresholds, pull, found)
            and is_wrong_duration(found.end.units - found.start.units, flaws)
        }
      } else {
        flaws.size > 0 and are_breaks_of(samples, pull, settings.rate, flaws)
      }
  }
}

// The stroke at `at` has a cycle just when it should, and it runs from one start to the next.
spec fn has_right_cycle(
  samples: [Sample],
  rate: SamplingRate,
  pulls: [Pull],
  strokes: [Stroke],
  at: Int,
) -> Bool {
  some(:counted(found, cycle)) = strokes.get(at) else return true
  if 0 < at < pulls.size
      and strokes[at - 1] is :counted(previous, _)
      and is_unbroken(samples, pulls[at - 1].fall, pulls[at].lead_in, rate)
      and not makes_a_rest(found.start.units - previous.start.units) {
    cycle is some(time) and time.units == found.start.units - previous.start.units
  } else {
    cycle is none
  }
}

// Time passes from `from` to `to`, which are in microseconds, and none of it is in a gap.
pub spec fn is_clear(samples: [Sample], rate: SamplingRate, from: Int, to: Int) -> Bool {
  from < to and every at in 0..samples.size - 1 {
    if is_gap(samples[at], samples[at + 1], rate) {
      samples[at + 1].time.units <= from or to <= samples[at].time.units
    }
  }
}

pub spec fn avoids_gaps(samples: [Sample], rate: SamplingRate, stroke: Stroke) -> Bool {
  :counted(found, cycle) = stroke else return true
  is_clear(samples, rate, found.start.units, found.end.units)
    and if cycle is some(time) {
      is_clear(samples, rate, found.start.units - time.units, found.start.units)
    } else {
      true
    }
}

// The stroke's reasons name the step after the sample at `at` as a gap.
spec fn names_gap_after(samples: [Sample], at: Int, stroke: Stroke) -> Bool {
  :left_out(_, flaws) = stroke else return false
  0 <= at < samples.size - 1 and any flaw in flaws {
    flaw is :gaps(gaps) and gaps.has(Gap { from: samples[at].time, to: samples[at + 1].time })
  }
}

pub fn find_strokes(curve: Curve, settings: Settings) -> List<Stroke> {
  spec all_pulls = find_pulls(curve.samples, settings.thresholds)
  claim result.size == all_pulls.size
  claim every at, stroke in result { is_stroke_of(curve.samples, settings, all_pulls[at], stroke) }
  claim every at in 0..result.size {
    has_right_cycle(curve.samples, settings.rate, all_pulls, result, at)
  }

  // No impulse and no stroke rate covers any time in a gap.
  claim every stroke in result { avoids_gaps(curve.samples, settings.rate, stroke) }

  (samples, rate) = (curve.samples[..], settings.rate)
  pulls = find_pulls(samples, settings.thresholds)
  var strokes = List<Stroke>()
  for at, pull in pulls {
    invariant strokes.size == at

    match judge(samples, settings.thresholds, pull, rate) {
      :flawed(flaws) => strokes.push(:left_out(samples[pull.rise].time, flaws))
      :sound(found) => {
        var cycle: Cycle? = none
        if strokes.last() is some(:counted(previous, _))
            and find_gaps(samples, pulls[at - 1].fall, pull.lead_in, rate).is_empty() {
          cycle = Cycle.of(found.start - previous.start)  // This is none after a rest.
        }

        strokes.push(:counted(found, cycle))
      }
    }
  }

  strokes
}

// A gap that touches a pull is named in that stroke's reasons, whatever else is wrong with it.
pub proof fn no_gap_in_a_pull_goes_unnamed(curve: Curve, settings: Settings, number: Int, at: Int) {
  spec samples = curve.samples
  spec pulls = find_pulls(samples, settings.thresholds)

  require 0 <= number < pulls.size and 0 <= at < samples.size - 1
  require pulls[number].rise - 1 <= at < pulls[number].fall
  require is_gap(samples[at], samples[at + 1], settings.rate)

  claim names_gap_after(samples, at, find_strokes(curve, settings)[number])
}

// This goes by the samples' own times, and so doesn't depend on how a duration is worked out.
pub proof fn rowing_is_told_from_faults(curve: Curve, settings: Settings, number: Int) {
  spec samples = curve.samples
  spec pulls = find_pulls(samples, settings.thresholds)

  require 0 <= number < pulls.size and is_whole(samples, pulls[number], settings.rate)

  spec pull = pulls[number]
  spec counts = find_strokes(curve, settings)[number] is :counted(_, _)
  spec seen_up = samples[pull.fall - 1].time.units - samples[pull.rise].time.units
  spec at_most_up = samples[pull.fall].time.units - samples[pull.rise - 1].time.units

  // Neither a stuck sensor nor a knock is averaged.
  claim if seen_up > 5_000_000 or at_most_up < 100_000 { not counts }

  // Nor is a real stroke taken for one.
  claim if seen_up >= 100_000 and at_most_up <= 5_000_000 { counts }
}
