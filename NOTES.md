# Notes

## Rules that must always hold
1. Altitude and instrument health alone decide whether a segment is used, never its photon count or
   a missing or invalid measurement. No limit is worked out from such a measurement, and nothing
   that a left-out segment measured can change the report, or whether there is one, so long as its
   row is well-formed.
2. When there's a report, every line after the header that isn't empty is exactly one segment. Every
   usable segment counts once toward its own target, and no other segment counts at all.
3. No segment over 60 km is ever used.
4. No segment that's marked `off` counts as time on source, with or without `--measure-background`.
   Its photons are never signal, and its seconds are never exposure.
5. The method is fixed before the counts are seen: the tested strengths, the counts that each
   accepts and the expected sensitivity don't depend on what was counted on source.
6. At every tested signal strength, the accepted whole-number counts hold at least the requested
   probability, and a target's interval includes every such strength that accepts its count.
7. With a measured background, whatever its steady rate, an empty field gets a lower limit above 0
   no more often than the confidence allows.
8. No brightness limit is negative, and no lower limit is above its upper limit.
9. A caution changes nothing else in the report, and no exit status.
10. Aliases never change the block of a target that none of them names, and their order never
    changes a report.

## Other rules

### Options
- A repeated `--area`, `--min-altitude` or `--confidence` takes its last value.
- A confidence's bounds are judged after it's rounded up, so 1e-16 is taken as 1e-15.
- The same alias given twice is refused. A target with `=` in its name can't be in an alias.
- An OTHER that looks like an option has to be joined to it, as in `--alias=-north=Crab`.

### Reading the log
- A line ends with LF or CR LF, so a lone CR between quotes is part of its cell.
- Empty lines are skipped. Every other line is a row, even one that's all spaces or starts with #.
- Plain spaces and tabs around a cell are ignored. So are extra columns, whatever their names, but a
  column that's used can't appear twice.
- Every column has to be there, even if every segment is left out or off source.
- Even a left-out row has to be well-formed CSV in UTF-8, with both names, a valid health and a cell
  for each column.
- A count may be written `15.00` or `1.50e+01`, but `15.000`, `1.5e1` and `1.50E+01` refuse the
  file.
- In a name, any run of spaces of any kind is one space, invisible characters are dropped, and an
  accent is the same however it's encoded. Every other difference counts, including case, since
  b Centauri and B Centauri are different stars.
- A hyphen that only looks the same, such as U+2010, makes another name.
- A bad segment whose altitude isn't a finite number is left out for "bad instrument health" alone.

### Refusals
- One invalid row refuses the whole file. So does a file with no segments, a target with too many
  photons in its usable segments, or an exposure outside 1e-40 to 1e40 cm² s, even one so small that
  it rounds to 0. No limits are printed then.
- Only the first fault that's found is reported. The columns are judged before any segment, and
  every row before any repeated segment. So without `--measure-background`, a log with no
  `background` column is refused for that, and not for an `off` segment.

### Limits
- Signal strengths are tested every 0.005 photons. Once signal plus background reaches 1,600, the
  step grows with its square root, to 0.25 at a million.
- With no signal, all counts up to the background tie for first place, and all are accepted.
- An interval spans any gap in the strengths that accept the count, and each end is rounded outward
  to the next tested strength. A brightness is rounded outward to four digits.
- An interval rests on the tested strengths alone, even if they step over a sliver that accepts the
  count: 4 photons over 15 give "at most 0.975" at 90%, though 1.2363 to 1.2365 accept them too.
- A result is an upper limit ("at most") exactly when its lower end, so rounded, is 0. At a low
  confidence one can be tiny: 0 photons over 3 give "at most 0.005" at 50%.
- Probabilities are rounded down by more than their floating-point error. Now and then that moves an
  end outward by a step, and near a million photons at the highest confidence it widens an interval
  by about 1%. It's also why photons and confidence have upper bounds.

### A measured background
Here N photons were counted on source and M off, and R is the seconds on over the seconds off.

- The chance of k background photons on source is (M+k)! / (M! k!) × R^k / (1+R)^(M+k+1).
- A count ranks by its chance at a strength, over its greatest chance at any tested strength. Those
  that tie for first place are all accepted. The tested strengths are those of a background of M×R.
- Seconds and altitudes are added, divided and compared as the decimals that were typed, to 15
  digits, so 0.03 s off is exactly a tenth of 0.1 s and 0.2 s on, and is enough. Printing a time,
  M×R or a mean altitude rounds a half away from 0.
- Too large an N or M refuses the file even if the target would get no limit. M×R is judged before
  it's rounded, and only where there's a `photons` row, which a target with no exposure still has.
