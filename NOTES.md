# Notes

## Rules that must always hold
1. Noise around one threshold never splits a stroke in two.
2. Every pull in the recording is listed, once.
3. A stroke counts just when it's whole and lasts from 0.1 to 5 seconds. Every other is listed with
   its true reasons. One that's cut off or has a gap isn't also called too short or too long.
4. A stroke's impulse is the sum of the trapezoids under its own pull and nothing else, and is never
   worked out across a gap.
5. A rower's means and rates come only from their own counted strokes. Any stroke, even one that's
   left out, can help to settle where a piece lies, and only `% of top` compares rowers.
6. No stroke rate takes in a gap, a stroke that's left out, or a rest, which is a cycle of over 10
   seconds. A rower's rate takes in every other cycle. A stroke's is timed over the cycles in a row
   that lead up to it, `--base` of them at most, so it shows `-` with every base or with none.
7. Every listed stroke is in exactly one piece, or is outside pieces. Over those tables, each
   rower's counts, totals and cycles add up to the ones behind their averages.
8. The pieces' times and figures don't depend on the order of the files, or on how rowers' rows are
   mixed.
9. Each of these warnings appears once, just when its condition holds, and changes no figure or exit
   code.
   - `Most samples are followed by a gap`: that's so of more than half of a recording's samples.
   - `Most samples come too soon`: more than half of its steps are 0.75 of a sampling period or less.
   - `No force before` or `No force after`: it has a force, and a row over 1.5 periods before its
     first force or after its last.
   - `there's no rower column`: a file's header is accepted with more than two columns, and none is
     `rower`.
10. A line that can't be read is never passed over in silence.
11. No option's value is silently replaced by another.
12. No input makes the program crash.

## Other rules

### Options and files
- `--low` has to be below `--high`.
- `--pieces` or `--same-clock` given twice is the same as once.
- Times and forces in a file are rounded to six places, with a tie going to the even digit. An
  option with more is refused.
- A time is within ±1e12 s, a force within ±1e9 N, and a row within the CSV library's 1 MiB.
- A `NaN` may be written in any way that C prints one, such as `-nan` or `nan(ind)`.
- Headings and rowers' names are matched whatever their case. That's by Unicode's default rules, so
  `Ali` and `ALİ` are two rowers.
- Spaces of any kind around a cell are dropped, and so are invisible characters around a heading.
  Names that differ by an invisible character, or by the kind of space inside them, are two rowers.
- Blank rows are skipped. A file with no rows after its header is refused, as is one given twice.
- If any file is refused, there's no report for the others.
- A file that's overwritten in place while it's read may give a mix of its old and new readings.

### Strokes and pieces
- A reading that equals a threshold hasn't crossed it.
- A stroke is left out if the recording starts, or resumes after a gap, between the thresholds and
  force then goes straight up. If force goes down instead, no stroke is listed.
- Force that's up on both sides of a gap is one stroke, which is left out.
- Missing forces before a rower's first force or after their last aren't a gap, and a stroke that
  reaches them is listed as cut off.
- The start of a stroke that's left out is its first sample above `--high`.
- A rest is judged by the two strokes' starts to the microsecond, and not by the three places shown.
- With `--base`, each cycle is judged as a rest by itself. Together they may take over 10 seconds.
- With `--same-clock`, a rower's strokes from all their files count toward `--min-strokes`, even if
  the files cover the same time, as a sculler's two oars do. A pull that's split between two files
  counts as two.

### The report
- Times are shown to three places and other figures to one, with ties rounded away from zero. An
  average of nothing is shown as `-`.
- Rowers are listed in the order, and with the spelling, in which they first appear. A piece's rows
  follow the averages in both, even if its own file has others.
- The table of strokes outside pieces has a row for every rower too, even one with none there.
- `% of top` is negative for a mean impulse below zero, if the highest mean is above zero.
- A recording's warnings come in the order of rule 9.
- For the warning that there's no rower column, a blank heading is a column, as in `time,force,`.
  The warning comes even if the file is then refused.
