# Notes

## Open questions
- **Should a rest count in strokes per minute?** The spec gives no longest stroke, so it does. If
  the crew sits still while the sensor records, the next stroke has a very low rate, which lowers
  the rower's. A file for each piece avoids that.
- **Is a stroke whole if the recording starts, or resumes after a gap, between the two thresholds?**
  Force that then goes straight up may be a new pull, or one that had begun unseen and dipped. We
  can't tell, so the stroke is left out. If force goes down instead, no stroke is listed.
- **Is it one stroke or two if force is up on both sides of a long gap?** No fall was seen, so it's
  listed as one. It's left out either way.

## Rules that must always hold
1. Noise around one threshold never splits a stroke in two.
2. Every pull in the recording is listed, once.
3. A stroke that's cut off by either end of the recording, or has a gap, is listed with its reason.
   Every other stroke is measured.
4. A stroke that's left out never moves an average, or the strokes per minute.
5. No impulse and no stroke rate is ever worked out across a gap.
6. A stroke's impulse is the sum of the trapezoids under its own pull, and nothing else.
7. One rower's readings never end up in another's figures, and a line that can't be read is never
   passed over in silence.
