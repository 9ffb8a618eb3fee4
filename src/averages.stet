// Averages over a rower's strokes.
import ./means { Amount, Mean }
import ./strokes { Stroke }

// Each mean is in the units of its values. Strokes per minute come from the mean cycle, and
// not from the mean of the rates, which would give quick strokes too much weight.
pub data Averages { duration: Mean, peak: Mean, impulse: Mean, cycle: Mean }

fn duration_of(stroke: Stroke) -> Amount? {
  if stroke is :counted(found, _) { Amount(found.duration().units) } else { none }
}

fn peak_of(stroke: Stroke) -> Amount? {
  if stroke is :counted(found, _) { Amount(found.peak.units) } else { none }
}

fn impulse_of(stroke: Stroke) -> Amount? {
  if stroke is :counted(found, _) { found.impulse } else { none }
}

fn cycle_of(stroke: Stroke) -> Amount? {
  if stroke is :counted(_, some(cycle)) { Amount(cycle.units) } else { none }
}

pub fn Averages.of(strokes: [Stroke]) -> Averages {
  spec counted = strokes.count(stroke => stroke is :counted(_, _))
  claim result.duration.count == counted
    and result.peak.count == counted
    and result.impulse.count == counted
  claim result.duration.total() == strokes.sum(stroke => if stroke is :counted(found, _) {
    found.end.units - found.start.units
  } else {
    0
  })

  claim result.peak.total()
    == strokes.sum(stroke => if stroke is :counted(found, _) { found.peak.units } else { 0 })
  claim result.impulse.total()
    == strokes.sum(stroke => if stroke is :counted(found, _) { found.impulse } else { 0 })
  claim result.cycle.count == strokes.count(stroke => stroke is :counted(_, some(_)))
  claim result.cycle.total()
    == strokes.sum(stroke => if stroke is :counted(_, some(cycle)) { cycle.units } else { 0 })
  claim result.cycle.fits_in_int()

  // However long the crew sits still, a rower's rate is never under 6 a minute.
  claim 6 * result.cycle.total() <= result.cycle.count * 60_000_000

  Averages {
    duration: Mean.of(strokes.filter_map(duration_of)),
    peak: Mean.of(strokes.filter_map(peak_of)),
    impulse: Mean.of(strokes.filter_map(impulse_of)),
    cycle: Mean.of(strokes.filter_map(cycle_of)),
  }
}

pub proof fn left_out_strokes_move_no_average(strokes: [Stroke]) {
  claim Averages.of(strokes) == Averages.of(strokes.filter(stroke => stroke is not :left_out(_, _)))

  left_out_strokes_add_no_value(strokes, duration_of)
  left_out_strokes_add_no_value(strokes, peak_of)
  left_out_strokes_add_no_value(strokes, impulse_of)
  left_out_strokes_add_no_value(strokes, cycle_of)
}

proof fn left_out_strokes_add_no_value(strokes: [Stroke], value_of: fn(Stroke) -> Amount?) {
  require every stroke in strokes {
    if stroke is :left_out(_, _) { value_of(stroke) is none }
  }

  claim strokes.filter_map(value_of)
    == strokes.filter(stroke => stroke is not :left_out(_, _)).filter_map(value_of)
}
