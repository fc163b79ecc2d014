#!/bin/sh
# Tests the output and exit codes of the built program, $PROGRAM. It runs in an empty folder.
set -eu

# Runs a command, saves what it prints in the files out and err, and checks its exit code.
expect_exit() {
  expected_code=$1
  shift
  code=0
  "$@" > out 2> err || code=$?
  if [ "$code" != "$expected_code" ]; then
    echo "$*: expected exit code $expected_code, but got $code: $(cat err)"
    exit 1
  fi
}

expect_text() {
  grep -qF -- "$2" "$1" || { echo "expected '$2' in $1, but got: $(cat "$1")"; exit 1; }
}

cat > flight.csv <<END
target,segment,altitude_km,health,seconds,counts,background,transmission
Cyg X-1,night,38,good,1000,7,4,0.5
END

expect_exit 0 "$PROGRAM" --area 2 --min-altitude 35 flight.csv
expect_text out 'at most 8.535 photons'

cat flight.csv | expect_exit 0 "$PROGRAM" --area 2 --min-altitude 39
expect_text out 'no segment is usable'

expect_exit 2 "$PROGRAM" --area 2 --min-altitude 35 missing
expect_text err 'no such file or folder'

expect_exit 3 sh -c '"$PROGRAM" --area 2 --min-altitude 35 flight.csv > /dev/full'
expect_text err 'the output is incomplete'

expect_exit 0 "$PROGRAM" --help
expect_text out usage
expect_text out '--alias OTHER=NAME'

# A month-long flight, cut into segments of ten seconds. Every other one is too low.
awk 'BEGIN {
  print "target,segment,altitude_km,health,seconds,counts,background,transmission"
  for (i = 0; i < 250000; i++) print "A," i "," 34 + i % 2 ",good,10," (i < 14) ",0.000032,0.8"
}' > long.csv
expect_exit 0 "$PROGRAM" --area 1 --min-altitude 35 long.csv
expect_text out '125000 of 250000 used'
expect_text out '7 counted, 4 expected from background'
expect_text out 'at most 8.535 photons'

# The same length, but only the first segment is clear. The rest are dropouts or opaque, in turn.
awk 'BEGIN {
  print "target,segment,altitude_km,health,seconds,counts,background,transmission"
  print "A,0,38,good,10,7,4,0.8"
  for (i = 1; i < 250000; i++) print "A," i (i % 2 ? ",,bad,,,," : ",38,good,10,0,0,0")
}' > patchy.csv
expect_exit 0 "$PROGRAM" --area 1 --min-altitude 35 patchy.csv
expect_text out '125000 of 250000 used'
expect_text out 'at most 8.535 photons'
[ "$(grep -c '^  caution ' out)" = 124999 ] || { echo "expected 124999 cautions"; exit 1; }

# The same length, nodding on and off the source.
awk 'BEGIN {
  print "target,segment,pointing,altitude_km,health,seconds,counts,transmission"
  for (i = 0; i < 125000; i++) {
    print "A,on" i ",on,38.45,good,10.1," (i < 7) ",0.8"
    print "A,off" i ",off,37.4,good,10.1," (i < 4) ","
  }
}' > nodding.csv
expect_exit 0 "$PROGRAM" --area 1 --min-altitude 35 --measure-background nodding.csv
expect_text out '1262500 s on source, 1262500 s off'
expect_text out 'at most 8.985 photons'
expect_text out 'mean altitude is 38.5 km on source, but 37.4 km off'

# The first long flight again, with its segments dealt out among 10,000 names.
awk -F, -v OFS=, 'NR > 1 { $1 = "A" (NR - 2) % 10000 } { print }' long.csv > renamed.csv
aliases=$(awk 'BEGIN { for (i = 9999; i >= 0; i--) print "--alias A" i "=A" }')
expect_exit 0 "$PROGRAM" --area 1 --min-altitude 35 long.csv
awk '{ print } $0 == "A" { for (i = 0; i < 10000; i++) print "  also called  A" i }' out > expected
expect_exit 0 "$PROGRAM" --area 1 --min-altitude 35 $aliases renamed.csv
cmp expected out
