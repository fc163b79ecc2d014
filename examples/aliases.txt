Feldman-Cousins limits at 90% confidence, for an area of 50 cm²
Segments are used if health is good and altitude is 35 km or more
Sensitivity is the mean upper limit that background alone would give

Crab
  also called  Tau X-1
  segments     2 of 2 used
  photons      9 counted, 4 expected from background
  signal       1.330 to 11.300 photons
  brightness   8.312e-6 to 7.063e-5 photons/cm²/s
  sensitivity  3.013e-5 photons/cm²/s (4.82 photons)
