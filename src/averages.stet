// Averages over a rower's strokes. They're kept as exact totals, so that they're only rounded once.
import ./measure { Measurement }
import ./samples { Seconds }
import ./strokes { Stroke }

pub data Mean { total: i128, count: Size }

pub fn Mean.single(value: i128) -> Mean { Mean { total: value, count: 1 } }

// Each total is in the units of what it adds up. Strokes per minute come from the mean cycle, and
// not from the mean of the rates, which would give quick strokes too much weight.
pub data Averages { duration: Mean, peak: Mean, impulse: Mean, cycle: Mean }

fn measurement_of(stroke: Stroke) -> Measurement? {
  if stroke is :counted(found, _) { found } else { none }
}

fn cycle_of(stroke: Stroke) -> Seconds? {
  if stroke is :counted(_, cycle) { cycle } else { none }
}

pub fn Averages.of(strokes: [Stroke]) -> Averages {
  spec counted = strokes.count(stroke => stroke is :counted(_, _))
  claim result.duration.count == counted
    and result.peak.count == counted
    and result.impulse.count == counted
  claim result.duration.total == strokes.sum(stroke => if stroke is :counted(found, _) {
    found.end.units - found.start.units
  } else {
    0
  })

  claim result.peak.total
    == strokes.sum(stroke => if stroke is :counted(found, _) { found.peak.units } else { 0 })
  claim result.impulse.total
    == strokes.sum(stroke => if stroke is :counted(found, _) { found.impulse } else { 0 })
  claim result.cycle.count == strokes.count(stroke => stroke is :counted(_, some(_)))
  claim result.cycle.total
    == strokes.sum(stroke => if stroke is :counted(_, some(cycle)) { cycle.units } else { 0 })

  measured = strokes.filter_map(measurement_of)
  cycles = strokes.filter_map(cycle_of)
  count = measured.size
  Averages {
    duration: Mean { total: measured.sum(found => i128(found.duration().units)), count },
    peak: Mean { total: measured.sum(found => i128(found.peak.units)), count },
    impulse: Mean { total: measured.sum(found => found.impulse), count },
    cycle: Mean { total: cycles.sum(cycle => i128(cycle.units)), count: cycles.size },
  }
}

pub proof fn left_out_strokes_move_no_average(strokes: [Stroke]) {
  claim Averages.of(strokes) == Averages.of(strokes.filter(stroke => stroke is not :left_out(_, _)))
}
