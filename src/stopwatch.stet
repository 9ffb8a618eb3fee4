// Times a stroke's rate over several strokes, as a coach does from the bank.
import ./means { Amount, Mean }
import ./strokes { Stroke }

// The number of cycles that are timed together.
pub type Base = Int where 1 <= it <= 10, "has to be from 1 to 10"

// Returns the mean of the cycles that lead up to the stroke at `at`, going back `base` rows at
// most. It stops at a stroke with no cycle, since above that is a gap, a rest, a stroke that's left
// out or the top of the table.
pub fn mean_cycle(strokes: [Stroke], at: Size, base: Base) -> Mean {
  proved require at < strokes.size
  claim result.fits_in_int()

  var cycles = List<Amount>()
  while cycles.size < base and strokes.get(at - cycles.size) is some(:counted(_, some(cycle))) {
    cycles.push(cycle.units)
  }

  Mean.of(cycles)
}
