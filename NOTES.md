# Notes

## Open questions
None.

## Rules that must always hold
1. Noise around one threshold never splits a stroke in two.
2. Every pull in the recording is listed, once.
3. A stroke counts just when it's whole and lasts from 0.1 to 5 seconds. Every other is listed with
   its true reasons. One that's cut off or has a gap isn't also called too short or too long.
4. A stroke that's left out never moves an average, or the strokes per minute. All that it can do is
   help to settle where a piece lies (rule 13).
5. No impulse and no stroke rate is ever worked out across a gap.
6. A stroke's impulse is the sum of the trapezoids under its own pull, and nothing else.
7. One rower's readings never end up in another's figures, except as rule 13 allows, and a line that
   can't be read is never passed over in silence.
8. No input makes the program crash.
9. A cycle of more than 10 seconds is a rest, and is never part of a stroke rate. Every other cycle
   counts.
10. A rest never changes which strokes count, or any duration, peak or impulse.
11. The warning that samples come too soon appears just when more than half of a recording's steps
    are short, which is 0.75 of a sampling period or less. It changes nothing else in the report.
12. Every listed stroke is in exactly one piece, or is outside pieces. Over those tables, each
    rower's counts, totals and cycles add up to the ones behind their averages.
13. Any stroke can help to settle where a piece lies. But a rower's means and rate in it come only
    from their own counted strokes, and only `% of top` compares rowers.
14. The pieces' times and figures don't depend on the order of the files, or on how rowers' rows are
    mixed.
15. With `--base N`, a stroke's rate is timed over the cycles that lead up to it: N of them, or all
    that there are since the top of its table, a gap, a rest or a stroke that's left out. So a stroke
    shows `-` with every base or with none.
16. `--base` changes only the `strokes/min` column of the stroke tables. Without it, the base is 1.
17. `No force after` appears just when a rower's last row in a file is over 1.5 sampling periods
    after their last force there, and `No force before` when their first row is that far before
    their first force. A recording with no force gets neither. They change no figure or exit code.
18. A file gets one warning that it has no rower column just when its header is accepted with more
    than two columns and none is `rower`. That changes no figure or exit code.
19. No option's value is silently replaced by another. An option that takes a value is wrong if it's
    given twice, even with the same value.

## Other rules
- A reading that equals a threshold hasn't crossed it. `--low` has to be below `--high`.
- `--pieces` or `--same-clock` given twice is the same as once.
- Times and forces in a file are rounded to six places, with a tie going to the even digit. An
  option with more is refused.
- A time is within ±1e12 s, a force within ±1e9 N, and a row within the CSV library's 1 MiB.
- Headings and rowers' names are matched whatever their case, and spaces of any kind around a cell
  are dropped. So are invisible characters around a heading.
- Rowers are listed in the order, and with the spelling, in which they first appear.
- Blank rows are skipped. A file with no rows after its header is refused, as is one given twice.
- For rule 18 a blank heading is a column, as in `time,force,`, and the warning comes even if the
  file is then refused.
- If any file is refused, there's no report for the others.
- Each file is its own recording, so no stroke or cycle runs from one into the next.
- A `NaN` may be written in any way that C prints one, such as `-nan` or `nan(ind)`.
- Missing forces before a rower's first force or after their last aren't a gap, and a stroke that
  reaches them is listed as cut off. Their warnings (rule 17) follow any others, with `before` first.
- A blank or `NaN` force spoils a stroke only if the step that it leaves is a gap.
- A stroke is left out if the recording starts, or resumes after a gap, between the thresholds and
  force then goes straight up. If force goes down instead, no stroke is listed.
- Force that's up on both sides of a gap is one stroke, which is left out.
- A rest is judged by the two strokes' starts to the microsecond, and not by the three places shown.
- With `--base`, each cycle is judged as a rest by itself. Together they may take over 10 seconds.
- A stroke that's left out shows all its reasons, and its start is its first sample above `--high`.
- Times are shown to three places and other figures to one, with ties rounded away from zero. An
  average of nothing is shown as `-`.
- If most of a recording's samples are followed by a gap, the report says to check the rate and units.
- A piece's rows have the order and spelling of the averages, even if its own file has others.
- The table of strokes outside pieces has a row for every rower too, even one with none there.
- `% of top` is negative for a mean impulse below zero, if the highest mean is above zero.
- With `--same-clock`, a rower's strokes from all their files count toward `--min-strokes`, even if
  the files cover the same time, as a sculler's two oars do.
