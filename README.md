# Faint Source Counting Limits

`faint` turns a balloon telescope's handful of photons into a signal interval or an upper limit. It
adds up each target's usable segments, builds a Feldman-Cousins interval, and reports brightness
limits and the sensitivity that the flight was expected to have. Poisson probabilities come from the
GNU C library's `lgamma` and `exp`, in a sandboxed process.

## Running it
Build it with `stet release -o out/faint`, which needs a C compiler, and keep the folder out/ whole.

    out/faint --area 50 --min-altitude 35 examples/flight.csv

prints

    Feldman-Cousins limits at 90% confidence, for an area of 50 cm²
    Segments are used if health is good and altitude is 35 km or more
    Sensitivity is the mean upper limit that background alone would give

    Cyg X-1
      segments     2 of 3 used
      left out     ascent (too low)
      photons      7 counted, 4 expected from background
      signal       at most 8.535 photons
      brightness   at most 3.024e-5 photons/cm²/s
      sensitivity  1.708e-5 photons/cm²/s (4.82 photons)

    Crab
      segments     2 of 3 used
      left out     dawn-2 (bad instrument health)
      photons      15 counted, 2.3 expected from background
      signal       7.180 to 20.225 photons
      brightness   4.456e-5 to 1.256e-4 photons/cm²/s
      sensitivity  2.528e-5 photons/cm²/s (4.07 photons)

Choose the options before you look at the counts. `--area` is the effective area in cm²,
`--min-altitude` is in km, and `--confidence` is 0.9 unless you give it, up to 0.9999999. With no
file, it reads standard input. The input is CSV with these columns, in any order:

| Column | Meaning |
|-|-|
| `target`, `segment` | Names. A target can't list the same segment twice. |
| `altitude_km` | A segment below `--min-altitude` is left out. |
| `health` | `good` or `bad`. A bad segment is left out. |
| `seconds` | Live time, above 0. |
| `counts` | Photons detected. |
| `background` | Photons expected in the segment with no source. |
| `transmission` | The share of the source's light that survives the atmosphere, from 0 to 1. |

In a segment that's left out, `seconds`, `counts`, `background` and `transmission` may be empty or
hold any text, quoted where CSV needs it. With bad health, so may the altitude, as in
`Cyg X-1,dropout,,bad,,,,`. A missing or invalid measurement in a usable segment refuses the file.

Brightness is the signal divided by the area and by the sum of `seconds` × `transmission`. A target
can have up to a million counted photons, and as many of background. A faint one takes about a tenth
of a second, and the largest about a minute.

It exits with 1 for bad data, 2 for a wrong option or a file that can't be read, and 3 if output was
lost. A file needn't end with a line break, so one that's cut inside its last number can't be
noticed: a transmission of 0.75 that's cut to 0.7 is read as 0.7. NOTES.md has the finer rules.

## Cautions
Rows labelled `caution` follow a target's sensitivity where its limit could mislead. They change no
number and no exit status.

- `NAME is used, but lets no light through`. That segment has a transmission of 0. It's still used,
  since altitude and health alone decide, but its photons can make a detection.
- `the limit is under half the sensitivity, so quote both`. Twice the upper end of the signal is
  less than the sensitivity in photons, both as printed. 0 photons over 3 give "at most 0.955",
  though the flight could be expected to reach only 4.42.

## Comparing with the published tables
Upper limits aren't smoothed over the background. Feldman and Cousins lengthen a few intervals so
that an upper limit never rises with the background, and this program doesn't. It shows where fewer
photons are seen than background predicts: for 0 photons over a background of 3, their 90% table has
1.08, and this program has 0.955. Both hold the requested probability.

## What's proved
The proofs take the C code's probabilities as they come, and cover runs that don't panic.

- **Segments.** Every row that's read is kept, and no two have the same target and segment names.
  Each target is listed once. Its usable segments are exactly its own with good health and enough
  altitude, so no measurement plays a part in the choice, even a missing one. Each has the
  measurements that were read for it, all in range. Turning the file into rows and cells into
  numbers, deciding which spellings are the same name, and which reason a left-out segment is given,
  are only tested.
- **Left-out segments.** Their measurements are never read as numbers or kept, so they can't reach a
  target. The report is written from the targets alone, and a run that succeeds prints exactly that
  report. That the CSV reader lets any text through in those cells, and the order of the targets,
  are only tested.
- **Totals.** A target's count, background and `seconds` × `transmission` are the sums over its
  usable segments. It has too many photons exactly when one of the first two is over a million. The
  library's routine for adding floats is only tested.
- **The belt,** which is the table of tested strengths and their accepted counts. Its rows are an
  unbroken run of the tested strengths, which depend on the background alone. Each row holds the
  counts accepted at its own strength, with the target's background and the user's confidence. They
  hold at least the requested probability. No probability is above what the C code gave for that
  count and mean. That they're the best-ranked counts is only tested.
- **No more counts than needed.** A row's counts would fall short without one of their ends. That's
  only tested where the lowest of them ties for first place. It always does at a strength of 0,
  which is the row that decides whether a source is detected.
- **Where a belt stops.** It starts at 0 or at a strength that Chernoff's bound calls too faint, and
  ends at one that the bound calls too bright. That the bound is worked out correctly, so that no
  strength beyond those accepts the count, is only tested.
- **Intervals.** A target's interval is read from such a belt, at its own count. It includes every
  strength there that accepts the count, and each end is one step outside one that does, or is 0.
- **Brightness.** Each limit times the exposure is its end of the interval, to a part in 10^14. No
  limit is negative, the upper one is above 0, and the lower one isn't above it. A target only goes
  without a limit if none of its usable segments let any light through. The proofs stop before
  printing. That each number is printed in its own place, rounded outward, is only tested.
- **The sensitivity** is worked out from the target's background and the confidence, without its
  count, and is divided by the same exposure. Its value is only tested.

## What's checked on every call
The program stops with a panic, and prints no limits, if one of these fails.

- The counts at a strength can reach the requested probability. They're added until they do, so the
  proof above rests on this check.
- Some strength in the belt accepts the count, and the strengths where the belt is cut off don't.
- The C code returns as many numbers as were asked for, each from 0 to 1.
- The sensitivity is above 0, and its printed photons read back as a number.

## What's only tested
Besides what's named above:

- That the probabilities are right and never above the true ones, and that the accepted counts truly
  hold the confidence. Both are compared with a model, at generated means up to a million.
- The ranking, the intervals and the sensitivity, against the paper's tables and a slow model, and
  the intervals' coverage between tested strengths.
- Which cautions a target gets.
- Whole reports for small generated flights, against the model, and with other left-out cells.
- The built program, by test/reference.py, up to 50,000 photons. It checks intervals and brightness
  in 40-digit arithmetic, and the sensitivity against a belt of its own in floats. slow/extremes.sh
  runs it at a million photons, in about ten minutes, with `PROGRAM` set to the built program.
- Reading the options, and which rows and options are refused.
