# Notes

## Rules that must always hold
1. A segment is accepted by its altitude and instrument health alone, never by its photon count.
2. Every usable segment counts once toward its own target, and no other segment counts at all.
3. At every tested signal strength, the accepted whole-number counts hold at least the requested
   probability.
4. A target's interval includes every tested signal strength that accepts its count.
5. No brightness limit is negative, and no lower limit is above its upper limit.
6. The method is fixed before the counts are seen: the tested strengths, the counts that each
   accepts and the expected sensitivity don't depend on what was counted on source.
7. Nothing that a left-out segment measured can change the report, or whether there is one, so long
   as its row is well-formed.
8. No limit is ever worked out from a missing or invalid measurement, and no segment is left out for
   having one.
9. A caution changes nothing else in the report, and no exit status.
10. With a measured background, whatever its steady rate, an empty field gets a lower limit above 0
    no more often than the confidence allows.
11. No off-source photon counts as signal, and no off-source second as exposure. With or without
    `--measure-background`, no segment that's marked `off` counts as time on source.
12. In a report, aliases never change the block of a target that none of them names.
13. The order of the aliases never changes a report.
14. When there's a report, every line after the header that isn't empty is exactly one segment.
15. No segment over 60 km is ever used.

## Other rules
- Upper limits aren't smoothed over the background, as a few in the published tables are. At a low
  confidence one can be tiny: 0 photons over 3 give "at most 0.005" at 50%.
- An interval rests on the tested strengths alone, even if they step over a sliver that accepts the
  count: 4 photons over 15 give "at most 0.975" at 90%, though 1.2363 to 1.2365 accept them too.
- Brightness is in photons/cm²/s above the atmosphere.
- The `background` column, the seconds, the transmission and the area are taken as exact, so no
  systematic uncertainty enters a limit.
- A line ends with LF or CR LF, so a lone CR between quotes is part of its cell. A file needn't end
  with a line break.
- A segment with a transmission of 0 is used like any other. It adds its counts and background, but
  no exposure.
- A target with a limit gets a caution for each used segment with a transmission of exactly 0, in
  the file's order. It then gets one if twice the upper end of its signal is less than its
  sensitivity in photons, both as printed. A target with no limit gets none.
- Signal strengths are tested every 0.005 photons. Once signal plus background reaches 1,600, the
  step grows with its square root, to 0.25 at a million.
- With no signal, all counts up to the background tie for first place, and all are accepted.
- An interval spans any gap in the strengths that accept the count, and each end is rounded outward
  to the next tested strength. A brightness is rounded outward to four digits.
- A result is an upper limit ("at most") exactly when its lower end, so rounded, is 0.
- Probabilities are rounded down by more than their floating-point error. Now and then that moves an
  end outward by a step, and near a million photons at the highest confidence it widens an interval
  by about 1%. It's also why photons and confidence have upper bounds.
- A segment exactly at the minimum altitude is used.
- A target with no usable segment, or no exposure, is reported with no limit, and the run succeeds.
- A bad segment whose altitude isn't a finite number is left out for "bad instrument health" alone.
- Even a left-out row has to be well-formed CSV in UTF-8, with both names, a valid health and a cell
  for each column. So text with a comma or a quote in it has to be quoted. Every column has to be
  there, even if every segment is left out.
- One invalid row refuses the whole file. So does a file with no segments, a target with too many
  photons in its usable segments, or an exposure outside 1e-40 to 1e40 cm² s, even one so small that
  it rounds to 0. No limits are printed then.
- Only a file's first fault is reported, and its columns are judged before any segment. So without
  `--measure-background`, a log with no `background` column is refused for that, and not for an
  `off` segment.
- A confidence's bounds are judged after it's rounded up, so 1e-16 is taken as 1e-15.
- Targets are reported in the order they first appear, each at the full confidence, with no
  correction for how many there are.
- Plain spaces and tabs around a cell are ignored. So are extra columns, whatever their names, but a
  column that's used can't appear twice.
- Empty lines are skipped. Every other line is a row, even one that's all spaces or starts with #.
- In a name, any run of spaces of any kind is one space, invisible characters are dropped, and an
  accent is the same however it's encoded. Every other difference counts, including case, since
  b Centauri and B Centauri are different stars.

With `--measure-background`, where N photons were counted on source and M off, and R is the seconds
on over the seconds off:
- The chance of k background photons on source is (M+k)! / (M! k!) × R^k / (1+R)^(M+k+1).
- A count ranks by its chance at a strength, over its greatest chance at any tested strength. Those
  that tie for first place are all accepted. The tested strengths are those of a background of M×R.
- `background` is an extra column. The `transmission` column has to be there, even if every segment
  is off source.
- Seconds and altitudes are added, divided and compared as the decimals that were typed, to 15
  digits, so 0.03 s off is exactly a tenth of 0.1 s and 0.2 s on, and is enough. Printing a time,
  M×R or a mean altitude rounds a half away from 0.
- Too large an N or M refuses the file even if the target would get no limit. M×R is judged before
  it's rounded, and only where there's a `photons` row, which a target with no exposure still has.
- Only on segments get the caution about no light. The one about altitude comes last, and its means
  include segments that let no light through.

With `--alias OTHER=NAME`:
- NAME and its other names are one target in every rule, including the bounds and the one against
  listing a segment twice. Segments' own names are never changed.
- The same alias given twice is refused, since the two have the same OTHER.
- Aliases are judged before the input is read. A target with `=` in its name can't be in one.
- An OTHER that looks like an option has to be joined to it, as in `--alias=-north=Crab`.
