# Notes

## Open questions
- **Should a blank or `NaN` force always spoil a stroke?** The spec's summary leaves out strokes with
  "missing samples", but its rule is "a gap too long for the stated sampling rate". We follow the
  rule, so a stroke counts if the samples on either side are within 1.5 periods. Leaving it out would
  be safer, but would lose every stroke in a file whose other sensors have rows of their own.
- **Should the report warn that `--rate` looks too low?** It takes the rate as stated, and warns only
  of one that looks too high. With `--rate 10` for a 100 Hz sensor, 14 samples in a row can be lost
  at a stroke's peak, and it still counts.
- **Should a rest count in strokes per minute?** The spec gives no longest stroke, so it does. If
  the crew sits still while the sensor records, the next stroke has a very low rate, which lowers
  the rower's: ten minutes at 24, with a rest of five in the middle, gives 16. A file for each
  piece avoids that.
- **Is a stroke whole if the recording starts, or resumes after a gap, between the two thresholds?**
  Force that then goes straight up may be a new pull, or one that had begun unseen and dipped. We
  can't tell, so the stroke is left out. If force goes down instead, no stroke is listed.
- **Is it one stroke or two if force is up on both sides of a long gap?** No fall was seen, so it's
  listed as one. It's left out either way.

## Rules that must always hold
1. Noise around one threshold never splits a stroke in two.
2. Every pull in the recording is listed, once.
3. A stroke that's cut off by either end of the recording, or has a gap, is listed with its true
   reasons. Every other stroke is measured.
4. A stroke that's left out never moves an average, or the strokes per minute.
5. No impulse and no stroke rate is ever worked out across a gap.
6. A stroke's impulse is the sum of the trapezoids under its own pull, and nothing else.
7. One rower's readings never end up in another's figures, and a line that can't be read is never
   passed over in silence.
8. No input makes the program crash.

## Other rules
- A reading that equals a threshold hasn't crossed it. `--low` has to be below `--high`.
- Times and forces in a file are rounded to six places, with a tie going to the even digit. An
  option with more is refused.
- A time is within ±1e12 s, a force within ±1e9 N, and a row within the CSV library's 1 MiB.
- Headings and rowers' names are matched whatever their case, and spaces of any kind around a cell
  are dropped. So are invisible characters around a heading.
- Rowers are listed in the order, and with the spelling, in which they first appear.
- Blank rows are skipped. A file with no rows after its header is refused, as is one given twice.
- If any file is refused, there's no report for the others.
- Each file is its own recording, so no stroke or cycle runs from one into the next.
- A `NaN` may be written in any way that C prints one, such as `-nan` or `nan(ind)`.
- A rower's recording runs from their first force to their last. Missing ones before or after that
  aren't a gap, and a stroke that reaches them is listed as cut off.
- A stroke that's left out shows all its reasons, and its start is its first sample above `--high`.
- Times are shown to three places and other figures to one, with ties rounded away from zero. An
  average of nothing is shown as `-`.
- If most of a recording's samples are followed by a gap, the report says to check the rate and units.
