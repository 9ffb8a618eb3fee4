# Reviews

The owner has since settled questions 1 to 17, and the one on `--base`. The program was changed for
1, 2, 3, 10 and 12, and stays as it was for the others.

## 2027-01-06, of 38b489b
**No bug found.**

### What I tried
- A model of my own in exact fractions, against the built program on 3,000 random runs. They had
  several files and rowers, readings on the thresholds, steps at and just over the limit for a gap,
  missing forces, rests, negative and epoch times, every base, `--pieces` and `--same-clock`. Every
  line agreed.
- Odd text: a BOM, CRLF, bare CRs, UTF-16, Latin-1, stray quotes, two files joined, a tail of NULs, a
  cut last line, 30 ways to write a number or not, file names that aren't UTF-8, and wrong options.
- A file reached by a link, one replaced while it's read, a folder, pipes, the report piped back in,
  and a full disk.
- Size: two hours of an eight at 100 Hz took 2 s and 99 MB, or 6 s with full floats and accented
  names. A million strokes, 100,000 rowers, 200,000 pieces and 20,000 files each took 3 s or less.
  The most memory was 1 GB, for a million strokes that were all left out.

### For the owner to decide
None of these breaks a rule, but each can mislead a coach, and none gets a warning. All were run
with `--high 100 --low 50 --rate 1`, and forces are a second apart unless times are given.

1. **Should a pull have a longest time?** Three pulls of 1.25 s, and one where the sensor sticks at
   200 N for five minutes, all count. The mean duration is 76.000 s and the mean impulse is
   15118.8 N·s, where each real stroke has 168.8.
2. **Should a sensor that dies for good be reported?** Bo has `0, 400, 0` and then only `NaN`, while
   Ann rows five strokes. He shows `0 gaps` and 0 left out. His one stroke is the piece's top, and
   Ann is at 43.9%. Only his counts hint at it. NOTES.md says that such missing forces aren't a gap.
3. **Should an unknown column be mentioned when there's no `rower` column?** With the header
   `time,seat,force`, and Bo's rows after Ann's in time, they're one rower: peaks of 200 and 400 N
   average 300.0. The warning about the `rower` column needs short steps, and there are none.
4. **Is a seat number the same rower in every file?** Rower `1` in two boats' files gets one line of
   averages, with peaks of 200 and 400 N as 300.0. The other way round, `Ann B` with a no-break space
   and with a plain one are two rowers who look alike, as is `Ann` with a zero-width space after it.
5. **Should a copy of a file be refused, as a link to it is?** A file of Ann's three strokes and its
   copy give her 6 counted, so that outing weighs double in her averages.
6. **Should a sculler's oars be added up for `--min-strokes`?** With `--pieces --same-clock`, three
   taps with both oars, in two files, count as 6 strokes and make a piece. NOTES.md has this rule.
7. **Should a known missing force spoil a stroke where the samples are locally too close?** Ten
   seconds at 1 Hz, and then `9.5,0`, `10,200`, `10.5,NaN`, `11,200` and `11.5,0`, give a counted
   stroke with `0 gaps`, though its peak was lost. Under half of the steps are short, so there's no
   warning. This follows from two rules that you've settled.
8. **Should a logger's code for an error be taken as a force?** `0, 200, 200, -9999, 200, 200, 0` is
   two counted strokes.
9. **Are README.md's limits on pauses and pieces acceptable?** Each is as it says:
   - One cycle of 9 s among five of 2 s lowers the rower's rate from 30.0 to 18.9, and shows 13.8 in
     three rows with `--base 3`.
   - A paddle every 8 s joins two pieces at 30 into one at 16.5.
   - A gap of 12 s in the middle of eight strokes leaves `No pieces`.
   - With `--same-clock` and clocks an hour apart, each rower has a piece alone, at 100.0% of top.

NOTES.md's open question on `--base` after a break still stands. The program does as it says there,
which keeps SPEC.md's rule on gaps.

## 2027-01-06, of e12dde6 (a second review of the same code)
**No bug found.** I looked where the review above didn't, and its questions still stand.

### What I tried
- A known answer: half-sine pulls sampled at 25 Hz to 10 kHz. Calculus gives 0.736 s and 302.9 N·s,
  and so did the program from 100 Hz up. At 25 Hz it gave 302.3. Times in milliseconds or minutes
  got a warning.
- 100,000 forces within a few micronewtons of `--high`, with ties, long tails of digits and
  exponents. Each fell on the right side. In 1,500 files with a bad line among blank ones, each
  message named the right line. A row of 1 MiB is read, and one a byte longer is refused.
- Quoted and disguised headings, names in other scripts, file names that look alike, `..` after a
  link, and repeated options.
- 200 runs on a file that a logger was still writing, and a file emptied, deleted or overwritten
  while it's read. Signals while reading and printing, pipes stalled for 130 s, input a byte at a
  time or from a terminal, closed standard streams, and 300 files with only 20 open files allowed.
- Other shapes: 2,000 columns, a million gaps in one stroke, 5 million blank lines, and 300 files of
  an eight whose starts all tie. Each took under 2 s.

### For the owner to decide
Each of these can mislead a coach, and none gets a warning. All were run with `--high 100 --low 50`.
"The minute" is 30 half-sine pulls of 600 N and 0.8 s, one every 2 s, at 50 Hz, with the true
`--rate`. Its mean impulse is 302.8 N·s. Other forces are a second apart, with `--rate 1`.

10. **Should a pull or a cycle have a shortest time?** Add one sample of 120 N to each recovery in
    the minute, as a knock of the oar might. It shows 60 counted strokes at 60.0 a minute, and the
    mean impulse halves to 152.1 N·s.
11. **Should pulls that just miss `--high` be mentioned?** `0, 200, 0, 95`, five times over, is rowed
    at 30 a minute and shows 15.0. The weak strokes aren't listed, so the means flatter the rower.
12. **Should an option that's given twice be refused?** `--high 100 a.csv --high 300 b.csv` looks
    like a threshold for each file, but 300 is used for both, and a.csv's pull of 200 N vanishes. The
    report doesn't say which thresholds it used. `--base 0 --base 2` is accepted too.
13. **Should a zero that drifts be reported?** With 40 N added to every reading, the minute's impulse
    is 335.4 N·s. With 60 N added from 20 s on, force never falls below `--low` again. The last 20
    strokes then show as 1 left out, with nothing to say that it lasted 40 s.
14. **Should the report say when times are too coarse for the rate?** The minute at 80 Hz, with times
    written to two places, has lost no sample. It shows 1,200 gaps, and all 30 strokes are left out.
    So are they at 50 Hz on a clock that ticks 64 times a second. Neither gets the hint about gaps.
15. **Does "whatever their case" in NOTES.md cover Turkish and Greek?** `Ali` and `ALİ` are two
    rowers, as are `Işık` and `IŞIK`, and `Νίκος` and `ΝΙΚΟΣ`. I don't call it a bug, since those are
    Unicode's default rules, and pairing both `i` and `ı` with `I` would join different names.
16. **Should a pull that's split between two files count twice for `--min-strokes`?** Ann's
    `0, 200, 0, 200, 0, 200, 200, 0, 200, 0` is four strokes and no piece. If the logger starts a new
    file after the sixth sample, `--pieces --same-clock` finds five, and a piece.
17. **Should a file that's overwritten in place while it's read be refused?** Peaks of 200 N,
    overwritten with peaks of 400 N, averaged 338.4. A file that's emptied is refused, though the
    message says only "it's busy".

Question 3 also covers the header `# rower,time,force`, which is how NumPy's `savetxt` writes one.
The first column is ignored, and two rowers whose rows follow one another are merged.
