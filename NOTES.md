# Notes

## Open questions
- **Should upper limits be smoothed over the background, as in the published tables?** Feldman and
  Cousins lengthen a few intervals so that an upper limit never rises with the background. The spec
  speaks only of the ranking, so this program doesn't. It shows where fewer photons are seen than
  background predicts: for 0 photons over a background of 3, their 90% table has 1.08, and this
  program has 0.955. Both hold the requested probability. At a low confidence such a limit can be
  tiny: the same case gives "at most 0.005" at 50%.
- **Should an interval take in strengths between the tested ones?** The spec speaks of tested
  strengths, so it doesn't. A count can be accepted in a sliver that they step over: 4 photons over
  15 give "at most 0.975" at 90%, though 1.2363 to 1.2365 accept them too. Intervals still catch the
  true signal often enough wherever that was tried. Exact ends would mean solving for each change in
  the accepted counts.
- **What is a brightness?** The spec gives no unit. It's taken to be photons/cm²/s above the
  atmosphere, so each segment also gives its live time, and the user gives the collecting area.
- **Is the background known exactly?** It's taken to be, as are the transmission and the area. No
  systematic uncertainty enters a limit. It can decide a result: at 90%, 7 photons are an upper
  limit over a background of 3.9, and a detection over 3.8.
- **Should a segment with a transmission of 0 be used?** The spec chooses by altitude and health
  alone, so it is, and it adds its counts and background but no exposure. Its photons can then make
  a detection: 0 over 0.5 in a clear segment, and 10 over 4 in an opaque one, give 1.475 to 12.005.
  It could be left out instead.
- **Should the file have to end with a line break?** CSV needn't, so it doesn't. But a file that's
  cut short inside its last number then passes, as when a transmission of 0.75 is read as 0.7.
- **Should a segment that's left out have to be valid?** It has to, so a bad segment with no live
  time or no count refuses the file. Its measurements could go unread instead.

## Rules that must always hold
1. A segment is accepted by its altitude and instrument health alone, never by its photon count.
2. Every usable segment counts once toward its own target, and no other segment counts at all.
3. At every tested signal strength, the accepted whole-number counts hold at least the requested
   probability.
4. A target's interval includes every tested signal strength that accepts its count.
5. No brightness limit is negative, and no lower limit is above its upper limit.
6. The method is fixed before the counts are seen: the tested strengths, the counts that each
   accepts and the expected sensitivity don't depend on what was observed.

## Other rules
- Signal strengths are tested every 0.005 photons. Once signal plus background reaches 1,600, the
  step grows with its square root, to 0.25 at a million.
- With no signal, all counts up to the background tie for first place, and all are accepted.
- An interval spans any gap in the strengths that accept the count, and each end is rounded outward
  to the next tested strength. A brightness is rounded outward to four digits.
- A result is an upper limit ("at most") exactly when its lower end, so rounded, is 0.
- Probabilities are rounded down by more than their floating-point error. Now and then that moves an
  end outward by a step, and near a million photons at the highest confidence it widens an interval
  by about 1%. It's also why photons and confidence have upper bounds.
- A segment exactly at the minimum altitude is used.
- A target with no usable segment, or no exposure, is reported with no limit, and the run succeeds.
- One invalid row refuses the whole file, even if its segment would have been left out. So does a
  file with no segments, a target with too many photons in its usable segments, or an exposure
  outside 1e-40 to 1e40 cm² s, even one so small that it rounds to 0. No limits are printed then.
- Targets are reported in the order they first appear, each at the full confidence, with no
  correction for how many there are.
- Plain spaces and tabs around a cell are ignored. So are extra columns, whatever their names, but a
  column that's used can't appear twice.
- Empty lines are skipped. Every other line is a row, even one that's all spaces or starts with #.
- In a name, any run of spaces of any kind is one space, invisible characters are dropped, and an
  accent is the same however it's encoded. Every other difference counts, including case, since
  b Centauri and B Centauri are different stars.
