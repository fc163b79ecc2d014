Feldman-Cousins limits at 90% confidence, for an area of 50 cm²
Segments are used if health is good and altitude is 35 km or more
Sensitivity is the mean upper limit that background alone would give
Background is measured off source, and the limits allow for its uncertainty

Cyg X-1
  segments     4 of 6 used
  left out     ascent (too low)
  left out     slew (bad instrument health)
  time         7200 s on source, 7200 s off
  photons      7 counted on source, 4 off, 4.00 expected from background
  signal       at most 8.985 photons
  brightness   at most 3.180e-5 photons/cm²/s
  sensitivity  2.283e-5 photons/cm²/s (6.45 photons)

Crab
  segments     2 of 2 used
  time         2000 s on source, 6000 s off
  photons      15 counted on source, 7 off, 2.33 expected from background
  signal       6.310 to 20.330 photons
  brightness   7.887e-5 to 2.542e-4 photons/cm²/s
  sensitivity  5.534e-5 photons/cm²/s (4.43 photons)
