# Faint Source Counting Limits

After a balloon flight, you may have seven photons from a target where background alone predicts
four. `faint` reads the flight's log and says how bright each target can be. It gives a range if the
counts show a source, and an upper limit if they don't. It also says how faint a limit the flight
could have been expected to reach.

It uses the method of Feldman and Cousins (Phys. Rev. D 57, 3873, 1998). For each of many possible
signal strengths, the method accepts the photon counts that suit that strength best, until they hold
90% of the probability, or whatever confidence you ask for. A target's interval is the range of
strengths that accept the count that you saw. So the method decides between a range and an upper
limit, and you never choose after seeing the counts.

## How far you can trust it
Some of the program is proved, which means that its compiler has checked a rule for every possible
input. The rest is only tested, on examples and against separate calculations.

**It's proved** that altitude and instrument health alone choose the segments, and that each
target's photons are added up from its own usable ones. Taking the computed probabilities as given,
the counts that each tested strength accepts hold at least the probability that you asked for. Each
brightness is its end of the interval divided by the exposure, and none is negative.

**It's only tested** that the probabilities are right, that the best-suited counts are the ones
accepted, and that no strength beyond those that were tried would accept your count. So an
interval's agreement with the paper, and how often it covers the true signal, rest on tests. So do
the sensitivity, the cautions, the times on and off source, reading the file and printing the
report.

The method has limits of its own if you [measure the background](#measuring-the-background). [The
last section](#what-is-proved-and-what-is-only-tested) has the full account of the proofs and tests.

## Running it
Build it with `stet release -o out/faint`, which needs a C compiler, and keep the folder out/ whole.

A log has a row for each segment, which is a stretch of time spent on one target. This one is
examples/flight.csv:

    target,segment,altitude_km,health,seconds,counts,background,transmission
    Cyg X-1,ascent,29.4,good,900,11,3.1,0.31
    Cyg X-1,night-1,38.6,good,3600,3,1.8,0.74
    Cyg X-1,night-2,38.1,good,4200,4,2.2,0.71
    Crab,dawn-1,39.0,good,2400,9,1.3,0.78
    Crab,dawn-2,38.8,bad,1200,0,0.6,0.77
    Crab,dawn-3,38.4,good,1800,6,1.0,0.75

For a telescope of 50 cm² whose data is usable from 35 km up, the command

    out/faint --area 50 --min-altitude 35 examples/flight.csv

prints

    Feldman-Cousins limits at 90% confidence, for an area of 50 cm²
    Segments are used if health is good and altitude is 35 km or more
    Sensitivity is the mean upper limit that background alone would give

    Cyg X-1
      segments     2 of 3 used
      left out     ascent (too low)
      photons      7 counted, 4 expected from background
      signal       at most 8.535 photons
      brightness   at most 3.024e-5 photons/cm²/s
      sensitivity  1.708e-5 photons/cm²/s (4.82 photons)

    Crab
      segments     2 of 3 used
      left out     dawn-2 (bad instrument health)
      photons      15 counted, 2.3 expected from background
      signal       7.180 to 20.225 photons
      brightness   4.456e-5 to 1.256e-4 photons/cm²/s
      sensitivity  2.528e-5 photons/cm²/s (4.07 photons)

### Reading the report
Cyg X-1 wasn't detected, since its 7 photons are too few to rule out background alone, so it gets an
upper limit. The Crab was detected, so its interval has two ends.

| Row | What it says |
|-|-|
| `segments`, `left out` | How many of the target's segments were used, and why each of the others wasn't. |
| `photons` | What the used segments counted, and what background alone predicts for them. |
| `signal` | The interval for the mean number of photons that the source itself gives in those segments. |
| `brightness` | That interval in photons/cm²/s above the atmosphere. It's the signal divided by the exposure, which is the area times the sum of `seconds` × `transmission`. |
| `sensitivity` | The mean upper limit that many such flights would get if there were no source. It doesn't depend on what was counted on source. |
| `caution` | Why the limit could mislead. See [Cautions](#cautions). |
| `no limit` | Why the target has none, such as no usable segment or no light. The run still succeeds. |

Targets are reported in the order they first appear, each at the full confidence, with no correction
for how many there are. The `background` column, the seconds, the transmission and the area are
taken as exact, so no systematic uncertainty enters a limit.

### Options
Choose the options before you look at the counts. With no file, the program reads standard input.

- `--area` is the telescope's effective area in cm².
- `--min-altitude` is the lowest altitude that's used, in km.
- `--confidence` is 0.9 unless you give it, and can be up to 0.9999999. One with over 15 decimal
  places is rounded up to 15, in the heading too, so 0.9999994266968562 is taken as
  0.999999426696857.
- `--measure-background` and `--alias` have their own sections below.

The program exits with 1 for bad data, 2 for a wrong option or a file that can't be read, and 3 if
output was lost.

### The log
The log is CSV with these columns, in any order:

| Column | Meaning |
|-|-|
| `target`, `segment` | Names. A target can't list the same segment twice. |
| `altitude_km` | A segment below `--min-altitude` is left out. One exactly at it is used. |
| `health` | `good` or `bad`. A bad segment is left out. |
| `seconds` | Live time, above 0. |
| `counts` | Photons detected. |
| `background` | Photons expected in the segment with no source. |
| `transmission` | The share of the source's light that survives the atmosphere, from 0 to 1. |

In a segment that's left out, `seconds`, `counts`, `background` and `transmission` may be empty or
hold any text, quoted where CSV needs it. With bad health, so may the altitude, as in
`Cyg X-1,dropout,,bad,,,,`. A missing or invalid measurement in a usable segment refuses the file.

These slips would give wrong limits, so each refuses the file too, and the message gives its line:

- **A quoted cell that runs past the end of its line,** as a ditto mark (`"`) does. That goes for
  the header, extra columns and every cell of a left-out row, and for a real note on two lines.
  Quotes within one line are fine, as in `"a 5"" drift, then steady"`.
- **An `altitude_km` over 60 with good health,** as when it's in metres, whatever `--min-altitude`
  is. Exactly 60 is allowed.
- **A usable segment whose `pointing` is `off`, without `--measure-background`.** Spaces around it
  don't count. That column isn't needed then, and any other text in it is ignored, even `OFF`. So is
  a left-out segment's. Two `pointing` columns refuse the file with or without the option.

A file needn't end with a line break, so one that's cut inside its last number can't be noticed: a
transmission of 0.75 that's cut to 0.7 is read as 0.7.

A target can have up to a million counted photons, and as many of background. A faint one takes
about a tenth of a second, and the largest about a minute. NOTES.md has the finer rules.

## Measuring the background
If the telescope nods between the target and blank sky, don't scale the blank-sky count and enter it
as `background`, which is taken as exact. Give `--measure-background`, and a `pointing` column that
holds `on` or `off`. For examples/nodding.csv,

    target,segment,pointing,altitude_km,health,seconds,counts,transmission
    Cyg X-1,ascent,off,31,good,900,11,
    Cyg X-1,a,on,38.2,good,3600,3,0.78
    Cyg X-1,b,off,38.3,good,3600,1,
    Crab,a,on,38.5,good,2000,15,0.8
    Cyg X-1,slew,,,bad,,,
    Cyg X-1,c,on,38.4,good,3600,4,0.79
    Cyg X-1,d,off,38.3,good,3600,3,
    Crab,b,off,38.1,good,6000,7,0.8

the command

    out/faint --area 50 --min-altitude 35 --measure-background examples/nodding.csv

prints

    Feldman-Cousins limits at 90% confidence, for an area of 50 cm²
    Segments are used if health is good and altitude is 35 km or more
    Sensitivity is the mean upper limit that background alone would give
    Background is measured off source, and the limits allow for its uncertainty

    Cyg X-1
      segments     4 of 6 used
      left out     ascent (too low)
      left out     slew (bad instrument health)
      time         7200 s on source, 7200 s off
      photons      7 counted on source, 4 off, 4.00 expected from background
      signal       at most 8.985 photons
      brightness   at most 3.180e-5 photons/cm²/s
      sensitivity  2.283e-5 photons/cm²/s (6.45 photons)

    Crab
      segments     2 of 2 used
      time         2000 s on source, 6000 s off
      photons      15 counted on source, 7 off, 2.33 expected from background
      signal       6.310 to 20.330 photons
      brightness   7.887e-5 to 2.542e-4 photons/cm²/s
      sensitivity  5.534e-5 photons/cm²/s (4.43 photons)

Off segments are chosen by altitude and health like any other. They serve only their own target, and
give no exposure. A `background` column is ignored, and so are an off segment's `transmission` and a
left-out segment's `pointing`.

A target gets no limit without time on source, or with under a tenth as many seconds off as on. It
can have up to 10,000 photons on source, a million off, and 10,000 expected from background. A faint
one with equal times takes about a quarter of a second, and the largest about two minutes.

Whatever its steady background rate, an empty field gets a lower limit above 0 no more often than
the confidence allows: one flight in ten at 90%. But the method has two limits.

**It assumes the same mean background rate on and off source.** So joining nights, by an alias or
under one name, can make a false detection if they differ both in background rate and in their share
of time off source. Say that one night has 30 photons in 3000 s on and 10 in 1000 s off, and another
has 2 in 1000 s on and 6 in 3000 s off. Neither has an excess, but together they give
"4.790 to 27.580 photons". Keep that share the same every night, or keep such nights apart.

**It can cover a real source less often than the confidence says.** These are the lowest coverages
that have been found, with no promise that they're the lowest. Each is over a true background of
0.01 photons.

| Confidence | Source | Time on source | Coverage |
|-|-|-|-|
| 68.27% | 0.78 photons | ten times as long as off | 54.6% |
| 90% | 1.75 photons | twice as long as off | 82.8% |
| 99% | 3.91 photons | ten times as long as off | 98.0% |

## One source with several names
If one night's log says `Tau X-1` and the next says `Crab`, an alias makes them one target. For
examples/aliases.csv,

    target,segment,altitude_km,health,seconds,counts,background,transmission
    Tau X-1,night-1,38,good,2000,4,2,0.8
    Crab,night-2,38.5,good,2000,5,2,0.8

the command

    out/faint --area 50 --min-altitude 35 --alias "Tau X-1=Crab" examples/aliases.csv

prints

    Feldman-Cousins limits at 90% confidence, for an area of 50 cm²
    Segments are used if health is good and altitude is 35 km or more
    Sensitivity is the mean upper limit that background alone would give

    Crab
      also called  Tau X-1
      segments     2 of 2 used
      photons      9 counted, 4 expected from background
      signal       1.330 to 11.300 photons
      brightness   8.312e-6 to 7.063e-5 photons/cm²/s
      sensitivity  3.013e-5 photons/cm²/s (4.82 photons)

`--alias OTHER=NAME` may be given any number of times, in any order. As in the file, extra spaces in
a name don't count, and case does. NAME needn't be in the file. An alias whose OTHER isn't a target
there does nothing, so one list can serve every flight. An alias never renames a segment.

The block is headed NAME, and stands where the first of its names appears. It starts with an
`also called` row for each other name that the file has, even if only in left-out segments. Those
rows, the `left out` rows and the cautions about no light keep the file's order.

The bounds apply to the whole target, and off segments under any of its names serve all of it, so
heed the warning above about joining nights. It still can't list the same segment twice, so `Crab,a`
and `Tau X-1,a` refuse the file, even if both rows are left out.

The program exits with 2 if an alias doesn't have exactly one `=` or has a blank side, if two have
the same OTHER, or if a name is both an OTHER and a NAME.

## Cautions
Rows labelled `caution` follow a target's sensitivity where its limit could mislead. They change no
number and no exit status. They come in this order, and a target with no limit gets none.

- `NAME is used, but lets no light through`. That segment has a transmission of 0. It's still used,
  since altitude and health alone decide, but its photons can make a detection. An off segment never
  gets this one.
- `the limit is under half the sensitivity, so quote both`. Twice the upper end of the signal is
  less than the sensitivity in photons, both as printed. 0 photons over 3 give "at most 0.955",
  though the flight could be expected to reach only 4.42.
- `mean altitude is 38.5 km on source, but 37.4 km off`. Background changes with altitude, and these
  differ by more than 1.0 as printed. Each mean is weighted by the usable segments' seconds,
  including those that let no light through.

## Comparing with the published tables
Upper limits aren't smoothed over the background. Feldman and Cousins lengthen a few intervals so
that an upper limit never rises with the background, and this program doesn't. It shows where fewer
photons are seen than background predicts: for 0 photons over a background of 3, their 90% table has
1.08, and this program has 0.955. Both hold the requested probability.

## What is proved and what is only tested
Probabilities come from the GNU C library's `lgamma` and `exp`, in a sandboxed process. The proofs
take them as they come, and cover runs that don't stop with a panic. They start once the options and
the file's cells have been read, and end with each target's limits. A *belt* is the table of the
counts that each tested signal strength accepts.

### Proved
- **Segments.** Every row that's read is kept, and no two have the same target and segment names.
  They're sorted into one target for each name. A target's usable segments are exactly its own with
  good health and enough altitude, whatever they measured. Each has the measurements that were read
  for it, all in range. None is over 60 km, and none whose `pointing` was read as `off` is taken to
  be on source.
- **Left-out segments.** Their measurements are never read as numbers or kept, so they can't reach
  the report.
- **Aliases.** Once they're read as pairs of names, they're refused exactly when two have the same
  OTHER, or a name is both an OTHER and a NAME. The input isn't opened then. Otherwise a row under
  an OTHER goes to its NAME, and every other row stays with its own target, whatever the order of
  the aliases. A target's other names are just the OTHERs that its rows were logged under.
- **Totals.** Without `--measure-background`, a target's count, background and `seconds` ×
  `transmission` are the sums over its usable segments. It's over the bound on photons exactly when
  its count or its background is over a million.
- **On and off source.** With a measured background, a target's count and `seconds` × `transmission`
  are the sums over its usable on segments alone. Its background is worked out from just its usable
  off segments' photons, its time on source and its time off. No limit is worked out from over
  10,000 photons on source or a million off.
- **The belt.** The tested strengths depend on the background alone, and none is skipped between the
  belt's first and last. At each, the accepted counts hold at least the requested probability, over
  the target's own background. No count's probability is taken as more than the C code gave for it.
- **How many counts are accepted.** A strength accepts an unbroken range of counts. Unless its
  lowest count ties for first place, that range would fall short of the requested probability
  without the likelier of its two ends.
- **Where a belt stops.** It starts at 0, or at a strength that's judged too faint to accept the
  target's count, and ends at one that's judged too bright.
- **Intervals.** A target's interval includes every strength in its belt that accepts its count.
  Each end is one step outside such a strength, or is 0.
- **Brightness.** Each limit is its end of the interval divided by the exposure, to a part in 10^14.
  No limit is negative, the upper one is above 0, and the lower one isn't above it. A target that's
  within the bounds only goes without a limit if none of its usable segments let any light through,
  or if it has too little time on or off source.
- **The sensitivity.** It's worked out from the target's background and the confidence, without its
  count, and is divided by the same exposure.

### Checked on every call
The program stops with a panic, and prints no limits, if one of these fails.

- The counts at a strength can reach the requested probability. They're added until they do, so the
  proof above rests on this check.
- Some strength in the belt accepts the count, and the strengths where the belt is cut off don't.
- The C code returns as many numbers as were asked for, and each probability is from 0 to 1.
- The sensitivity is above 0, and its printed photons read back as a number.

### Only tested
- **Reading.** Tests cover reading each option and alias, rounding a confidence, turning the file
  into rows and cells into numbers, and deciding which spellings are the same name. Generated logs
  with closed and open quotes check that each line that isn't empty is exactly one segment.
- **Refusals.** Tests check that valid input gets a report, that a left-out segment's measurements
  may hold any text, and that a slip or a target over a bound refuses the whole file.
- **Sums and times.** The library's routine for adding floats is only tested. So are the times on
  and off source, including that every usable segment adds its seconds, whatever it counted, and the
  rules that rest on them: their ratio, whether there's enough time, and the bound on the expected
  background.
- **Probabilities.** A slow model checks that they're right and never above the true ones, up to a
  million photons with a known background, and about 2,000 with a measured one. With a known
  background, it also checks at those sizes that the accepted counts truly hold the confidence.
- **Ranks.** The ranks, and that the best-ranked counts are the ones accepted, are compared with the
  paper and the model for faint targets. So is how many are accepted where the lowest ties for first
  place. It always does at a strength of 0, which decides whether a source is detected.
  With a measured background, tests check that a count's rank doesn't depend on which part of the
  belt is built.
- **Strengths outside the belt.** Chernoff's and Bernstein's bounds judge which strengths are too
  faint or too bright. Tests check that they're applied correctly, so that no strength outside the
  belt accepts the count.
- **Intervals and sensitivity.** Their values are compared with the paper's tables and the model.
  Tests check the coverage between tested strengths with a known background. With a measured one,
  they check how often an empty field is detected, over a range of true rates, time ratios and
  confidences.
- **The report.** Tests check that every target's block is printed, in order and under its own name,
  with each row and number in its place, each limit rounded outward, the right reason for each
  left-out segment, and the right cautions. Reports for small generated flights are compared with
  the model, and with other left-out cells. Those with aliases are compared with the same log edited
  by hand, and with the aliases reversed.
- **The built program.** test/known_background.py checks its intervals and brightness in 40-digit
  arithmetic, up to 50,000 photons, and its sensitivity against a belt of its own in floats.
  test/measured_background.py checks its intervals up to 1,750 photons.

To check all of this, run `stet prove --thorough` and then `stet test --thorough --scripts`.
slow/extremes.sh runs those two scripts at the bounds on photons, with `PROGRAM` set to the built
program, and takes about a quarter of an hour.
