# Notes

## Open questions
- **Should upper limits be smoothed over the background, as in the published tables?** Feldman and
  Cousins lengthen a few intervals so that an upper limit never rises with the background. The spec
  speaks only of the ranking, so this program doesn't. It shows where fewer photons are seen than
  background predicts: for 0 photons over a background of 3, their 90% table has 1.08, and this
  program has 0.955. Both hold the requested probability.
- **What is a brightness?** The spec gives no unit. It's taken to be photons/cm²/s above the
  atmosphere, so each segment also gives its live time, and the user gives the collecting area.
- **Is the background known exactly?** It's taken to be, as are the transmission and the area. No
  systematic uncertainty enters a limit.

## Rules that must always hold
1. A segment is accepted by its altitude and instrument health alone, never by its photon count.
2. Every usable segment counts once toward its own target, and no other segment counts at all.
3. At every tested signal strength, the accepted whole-number counts hold at least the requested
   probability.
4. A target's interval includes every tested signal strength that accepts its count.
5. No brightness limit is negative, and no lower limit is above its upper limit.
6. The method is fixed before the counts are seen: the tested strengths, the counts that each
   accepts and the expected sensitivity don't depend on what was observed.
