// Times a stroke's rate over several strokes, as a coach does from the bank.
import ./gaps { SamplingRate }
import ./means { Amount, Mean }
import ./samples { Curve, Sample }
import ./strokes { Settings, Stroke, avoids_gaps, find_strokes, is_clear, makes_a_rest }

// The number of cycles that are timed together.
pub type Base = Int where 1 <= it <= 10, "has to be from 1 to 10"

spec fn has_cycle(strokes: [Stroke], at: Int) -> Bool {
  strokes.get(at) is some(:counted(_, some(_)))
}

// The microseconds from the start of the stroke at `first` to that of the one at `last`.
spec fn micros_between(strokes: [Stroke], first: Int, last: Int) -> Int {
  if not (0 <= first <= last < strokes.size) { return 0 }
  strokes[last].start().units - strokes[first].start().units
}

// Each cycle runs from the start of the stroke above, as those in one recording do.
spec fn is_one_table(strokes: [Stroke]) -> Bool {
  every at, stroke in strokes {
    if stroke is :counted(_, some(cycle)) {
      at > 0 and cycle.units == micros_between(strokes, at - 1, at)
    }
  }
}

// Returns the mean of the cycles that lead up to the stroke at `at`, going back `base` rows at
// most. It stops at a stroke with no cycle, since above that is a gap, a rest, a stroke that's left
// out or the top of the table.
pub fn mean_cycle(strokes: [Stroke], at: Size, base: Base) -> Mean {
  proved require at < strokes.size
  claim result.fits_in_int()

  // It goes back as far as it may, and no further.
  claim result.count <= base
  claim every row in at - result.count + 1..=at { has_cycle(strokes, row) }
  claim result.count == base or not has_cycle(strokes, at - result.count)

  claim if is_one_table(strokes) {
    result.count <= at and result.total() == micros_between(strokes, at - result.count, at)
  }

  var cycles = List<Amount>()
  while cycles.size < base and strokes.get(at - cycles.size) is some(:counted(_, some(cycle))) {
    cycles.push(cycle.units)
  }

  Mean.of(cycles)
}

// Whatever the base, the time behind a stroke's rate has no gap, rest or left-out stroke in it.
pub proof fn no_rate_spans_a_break(curve: Curve, settings: Settings, at: Size, base: Base) {
  spec strokes = find_strokes(curve, settings)
  spec timed = mean_cycle(strokes, at, base)
  spec first = at - timed.count

  require at < strokes.size

  claim first >= 0 and timed.total() == micros_between(strokes, first, at)
  claim if timed.count > 0 {
    is_clear(curve.samples, settings.rate, strokes[first].start().units, strokes[at].start().units)
  }

  claim every row in first..at {
    strokes[row] is :counted(_, _)
      and strokes[row + 1] is :counted(_, _)
      and not makes_a_rest(micros_between(strokes, row, row + 1))
  }

  // So no stroke's rate is under 6 a minute.
  claim 6 * timed.total() <= timed.count * 60_000_000

  if timed.count > 0 {
    joined_cycles_avoid_gaps(curve.samples, settings.rate, strokes, first, at)
  }
}

proof fn joined_cycles_avoid_gaps(
  samples: [Sample],
  rate: SamplingRate,
  strokes: [Stroke],
  first: Int,
  last: Int,
) {
  require 0 <= first < last < strokes.size and is_one_table(strokes)
  require every row in first + 1..=last {
    has_cycle(strokes, row) and avoids_gaps(samples, rate, strokes[row])
  }

  claim is_clear(samples, rate, strokes[first].start().units, strokes[last].start().units)

  if first + 1 < last {
    joined_cycles_avoid_gaps(samples, rate, strokes, first, last - 1)
  }
}
