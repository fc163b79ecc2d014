Feldman-Cousins limits at 90% confidence, for an area of 50 cm²
Segments are used if health is good and altitude is 35 km or more
Sensitivity is the mean upper limit that background alone would give

Cyg X-1
  segments     2 of 3 used
  left out     ascent (too low)
  photons      7 counted, 4 expected from background
  signal       at most 8.535 photons
  brightness   at most 3.024e-5 photons/cm²/s
  sensitivity  1.708e-5 photons/cm²/s (4.82 photons)

Crab
  segments     2 of 3 used
  left out     dawn-2 (bad instrument health)
  photons      15 counted, 2.3 expected from background
  signal       7.180 to 20.225 photons
  brightness   4.456e-5 to 1.256e-4 photons/cm²/s
  sensitivity  2.528e-5 photons/cm²/s (4.07 photons)
