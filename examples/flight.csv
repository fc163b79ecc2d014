target,segment,altitude_km,health,seconds,counts,background,transmission
Cyg X-1,ascent,29.4,good,900,11,3.1,0.31
Cyg X-1,night-1,38.6,good,3600,3,1.8,0.74
Cyg X-1,night-2,38.1,good,4200,4,2.2,0.71
Crab,dawn-1,39.0,good,2400,9,1.3,0.78
Crab,dawn-2,38.8,bad,1200,0,0.6,0.77
Crab,dawn-3,38.4,good,1800,6,1.0,0.75
