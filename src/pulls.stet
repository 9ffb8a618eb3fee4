// Finds the pulls in a curve by hysteresis. This looks only at force, and never at time.
import ./samples { Force, Sample }

pub data Thresholds { low: Force, high: Force } where low < high

// A run of samples that are at or above the low threshold, and go above the high one. The fields
// are positions in the samples, and the pull itself is `rise..fall`.
pub data Pull {
  lead_in: Size,  // The first sample of the run.
  rise: Size,     // Its first sample above the high threshold.
  fall: Size,     // The sample after the run, or the number of samples if they end first.
} where lead_in <= rise < fall

pub spec fn is_pull(samples: [Sample], thresholds: Thresholds, pull: Pull) -> Bool {
  pull.fall <= samples.size
    and (pull.lead_in == 0 or samples[pull.lead_in - 1].force < thresholds.low)
    and (every at in pull.lead_in..pull.rise { samples[at].force <= thresholds.high })
    and samples[pull.rise].force > thresholds.high
    and (every at in pull.lead_in..pull.fall { samples[at].force >= thresholds.low })
    and (pull.fall == samples.size or samples[pull.fall].force < thresholds.low)
}

pub fn find_pulls(samples: [Sample], thresholds: Thresholds) -> List<Pull> {
  claim every pull in result { is_pull(samples, thresholds, pull) }

  // They're in order, and none is listed twice.
  claim every later in 0..result.size {
    every earlier in 0..later { result[earlier].fall < result[later].lead_in }
  }

  // None is missed.
  claim every at in 0..samples.size {
    if samples[at].force > thresholds.high {
      any pull in result { pull.rise <= at < pull.fall }
    }
  }

  var pulls = List<Pull>(), lead_in: Size = 0
  while lead_in < samples.size {
    invariant lead_in == 0 or lead_in > samples.size or samples[lead_in - 1].force < thresholds.low

    // Each pull so far has ended before the search resumes, so no two can overlap.
    invariant every pull in pulls { is_pull(samples, thresholds, pull) and pull.fall < lead_in }

    rest = samples[lead_in..]
    run_size = rest.find_where(sample => sample.force < thresholds.low) else rest.size
    if rest[..run_size].find_where(sample => sample.force > thresholds.high) is some(offset) {
      pulls.push(Pull { lead_in, rise: lead_in + offset, fall: lead_in + run_size })
    }

    lead_in += run_size + 1
  }

  pulls
}

// Between the beginnings of any two pulls, force has gone below the low threshold and then above
// the high one. Noise that crosses only one of them can't do that.
pub proof fn noise_never_splits_a_pull(samples: [Sample], thresholds: Thresholds) {
  claim every first in find_pulls(samples, thresholds) {
    every second in find_pulls(samples, thresholds) {
      if first.rise < second.rise {
        first.fall < second.rise
          and samples[first.fall].force < thresholds.low
          and samples[second.rise].force > thresholds.high
      }
    }
  }
}
