# Reviews

## 2027-01-08, at 5f11a11
**No bug found.**

### What was tried
- 749 random faint targets against a separate brute-force belt, with known and measured backgrounds,
  at confidences from 0.000001 to 0.9999999. Every interval and sensitivity agreed, and every
  brightness was rounded outward.
- The photon bounds in both modes (81 s at most), exactly a tenth of the time off source, numbers
  that overflow or vanish, 500,000 rows or left-out targets, 4,096 extra columns and huge names.
- Byte-order marks, each kind of line ending, open quotes, odd numbers, repeated columns, two logs
  joined, a log inside a cell, links, slow and named pipes, and a report fed back in.
- Aliases that are malformed or repeated, or hold odd spaces, accents, slashes, commas or control
  characters, and aliases with `--measure-background`.

### For the owner to decide
Each of these follows the written rules, but could hurt a user. The worst is first. Runs have
`--area 50 --min-altitude 35`.

1. **Two empty nights can add up to a detection, with no caution.** A measured background assumes
   the same mean rate on and off source, as README.md says. Joining nights can break that even though
   it holds on each night, if they differ both in rate and in their share of time off source.

       target,segment,pointing,altitude_km,health,seconds,counts,transmission
       Crab,a,on,38,good,3000,30,0.8
       Crab,b,off,38,good,1000,10,
       Tau X-1,c,on,38,good,1000,2,0.8
       Tau X-1,d,off,38,good,3000,6,

   With `--measure-background`, each name counts exactly its background, and gets an upper limit.
   Adding `--alias "Tau X-1=Crab"` gives "4.790 to 27.580 photons". Should that get a caution?

2. **Without `--measure-background`, off segments count as time on source,** if the file also has a
   `background` column, since `pointing` is then an extra one.

       target,segment,altitude_km,health,seconds,counts,background,transmission,pointing
       A,a,38,good,1000,15,4,0.8,on
       A,b,38,good,3000,12,12,0.8,off

   The brightness is 1.171e-4 to 4.669e-4 with the option, and 2.315e-5 to 1.313e-4 if it's
   forgotten. Should a used segment that says `off` get a caution then?

3. **Two ditto marks silently swallow a row.** By CSV's rules, all that's between them is one cell.

       target,segment,altitude_km,health,seconds,counts,background,transmission,note
       A,a,38,good,100,2,2,0.8,clear
       A,b,38,good,100,2,2,0.8,"
       A,c,38,good,100,12,2,0.8,"

   This gives "2 of 2 used" and "at most 4.600 photons". With `same` for each mark, it's "3 of 3
   used" and "4.065 to 17.995". A lone quote in the `seconds` of two left-out rows likewise loses the
   usable rows between them. Should a cell that spans lines be refused, or get a caution?

4. **Coverage with a measured background dips below README.md's 85%,** which reads as the worst
   case. Its example is right, but 1.75 photons over a true background of 0.01 are covered only 82.8%
   of the time at 90%, with twice or ten times as long on source as off. Even with equal times, 1.92
   photons over 0.01 get 85.4%. Should README.md say "about 83%"?

5. **A file that's cut inside its last number can lose a detection,** if `counts` is the last column.
   Over a background of 4, 15 cut to 1 turns "5.480 to 18.525 photons" into "at most 1.335". It's
   settled that a file needn't end with a line break. Should one that doesn't get a warning?

6. **A segment name that two of a target's names share refuses the file, even if both rows are left
   out.** `Crab,ascent,3,good,,,,` and `Tau X-1,ascent,3,good,,,,` exit with 1 under the alias above,
   though no photon could count twice. This bears on the open question in NOTES.md.

## 2027-01-08, at a578502
**No bug found.** This review looked where the one above didn't, whose six questions still stand.

### What was tried
- 120 brighter targets against a separate belt that sorts the counts by rank, over known backgrounds
  from about 20 photons into the thousands, where the step grows, and measured ones up to about 120.
  Every interval and sensitivity agreed.
- Every count from 0 to 29 in 42 settings, including backgrounds an ulp from a whole number, a time
  ratio of 1e-9 and confidences down to 1e-15. None panicked, and no end fell as the count rose.
- 12,000 generated files, with shuffled columns, quoted line breaks and mixed line endings, and many
  of them damaged, against a separate CSV reader. Each was read or refused alike.
- Ways of writing options, counts and file names, and the line numbers in messages.
- README.md's release command and its two example flights, on a fresh clone.
- The program moved, reached through a link, paused, run 24 at once, and with its streams closed.
  Killing it or its C process printed no limits, and left nothing running.
- 500,000 rows with 17-digit times (3 s) or after an open quote (0.1 s), and 300 targets (23 s).

### For the owner to decide
None of these breaks a written rule, but each could hurt a user. The worst is first. Runs have
`--area 50 --min-altitude 35`, and this header:

    target,segment,altitude_km,health,seconds,counts,background,transmission

1. **Altitudes in metres turn off the altitude cut, with no caution.** `A,ascent,12000,good,100,30,4,0.1`
   and `A,b,38000,good,100,4,4,0.8` give "2 of 2 used" and "17.015 to 37.010 photons". With 12 and
   38, the ascent is left out, and it's "at most 4.600". Should an altitude that no balloon can reach
   be refused?

2. **A nearly opaque segment can make a detection, with no caution,** since only a transmission of
   exactly 0 gets one. `A,a,38,good,100,2,2,0.8` and `A,b,38,good,100,12,2,0.001` give "4.500 to
   17.505 photons". The whole excess is in `b`, which has about a thousandth of the exposure. Should
   such a segment get the caution too?

3. **With a measured background, a real source can be missed twice as often as the confidence
   says.** README.md gives a figure only for 90%. Over a true background of 0.01, with ten times as
   long on source as off, 3.91 photons are covered 98.0% of the time at 99%, and 5.14 photons 99.42%
   at 99.73%. At 68.27%, 0.78 photons get 54.6%. Should README.md say so?

4. **Some spellings of a whole count refuse the file, and the message doesn't say why.** A count of
   15 is read from `15.00`, `15.0000` and `1.50e+01`. But `15.000`, `1.5e1` and a spreadsheet's
   `1.50E+01` exit with 1 and "counts: must be a whole number". So a log with three decimals in every
   column, as in `A,a,38.000,good,100.000,15.000,4.000,0.800`, gets no report. Refusing `15.000` is
   fair, since it may mean 15,000, but no page says which spellings count. Should one?

5. **Hyphens that look the same make two targets.** `Cyg X-1` and `Cyg X‐1`, with U+2010 as it may be
   pasted from a paper, get two blocks whose headings look alike, each with its own weaker limit.
   Should they be one name, as they are with different kinds of space?

6. **A target over a bound is only refused after the earlier ones are worked out.**
   `A,a,38,good,100,1000000,1000000,1` and then `B,a,38,good,100,1000001,4,1` take 49 s to exit with 1
   and no limits. Should the bounds be checked first?
