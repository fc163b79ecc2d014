# Faint Source Counting Limits

`faint` turns a balloon telescope's handful of photons into a signal interval or an upper limit. It
adds up each target's usable segments, builds a Feldman-Cousins interval, and reports brightness
limits and the sensitivity that the flight was expected to have. Poisson probabilities come from the
GNU C library's `lgamma` and `exp`, in a sandboxed process.

## Running it
Build it with `stet release -o out/faint`, which needs a C compiler, and keep the folder out/ whole.

    out/faint --area 50 --min-altitude 35 examples/flight.csv

prints

    Feldman-Cousins limits at 90% confidence, for an area of 50 cm²
    Segments are used if health is good and altitude is 35 km or more
    Sensitivity is the mean upper limit that background alone would give

    Cyg X-1
      segments     2 of 3 used
      left out     ascent (too low)
      photons      7 counted, 4 expected from background
      signal       at most 8.535 photons
      brightness   at most 3.024e-5 photons/cm²/s
      sensitivity  1.708e-5 photons/cm²/s (4.82 photons)

    Crab
      segments     2 of 3 used
      left out     dawn-2 (bad instrument health)
      photons      15 counted, 2.3 expected from background
      signal       7.180 to 20.225 photons
      brightness   4.456e-5 to 1.256e-4 photons/cm²/s
      sensitivity  2.528e-5 photons/cm²/s (4.07 photons)

Choose the options before you look at the counts. `--area` is the effective area in cm²,
`--min-altitude` is in km, and `--confidence` is 0.9 unless you give it, up to 0.9999999. With no
file, it reads standard input. The input is CSV with these columns, in any order:

| Column | Meaning |
|-|-|
| `target`, `segment` | Names. A target can't list the same segment twice. |
| `altitude_km` | A segment below `--min-altitude` is left out. |
| `health` | `good` or `bad`. A bad segment is left out. |
| `seconds` | Live time, above 0. |
| `counts` | Photons detected. |
| `background` | Photons expected in the segment with no source. |
| `transmission` | The share of the source's light that survives the atmosphere, from 0 to 1. |

Brightness is the signal divided by the area and by the sum of `seconds` × `transmission`. A target
can have up to a million counted photons, and as many of background. A faint one takes about a tenth
of a second, and the largest about a minute.

It exits with 1 for bad data, 2 for a wrong option or a file that can't be read, and 3 if output was
lost. NOTES.md has the finer rules, and says why a few upper limits are below the published tables'.

## What's proved
- Each target is listed once. Its usable segments are exactly its own with good health and enough
  altitude, so photon counts play no part in the choice. Its count, if one is given, is their sum.
- An interval includes every strength that accepts the count in the belt, which is the table of
  tested strengths and their accepted counts. Filling that table is only tested, and so is skipping
  the strengths that are too far from the count to accept it.
- No brightness limit is negative, and no lower limit is above its upper limit. Printing them is
  only tested.

## What's checked on every call
- The counts accepted at a signal strength hold at least the requested probability. Counts are added
  until they do, and the program stops with a panic if they never do. It's proved that the running
  total is the exact sum for the counts that are returned. That those probabilities are right, and
  never above the true ones, is only tested.
- The C code returns as many numbers as were asked for, each from 0 to 1.

## What's only tested
- The ranking, the intervals and the sensitivity, against the paper's tables and a slow model. The
  intervals are also tested for coverage between tested strengths, and against a 40-digit reference.
  slow/extremes.sh runs that reference at a million photons, with `PROGRAM` set to the built program.
- That the belt and the sensitivity don't depend on the observed count.
- Reading the file and the options, adding up background and exposure, the size of a brightness,
  which inputs are refused, and the report.
