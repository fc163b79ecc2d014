target,segment,altitude_km,health,seconds,counts,background,transmission
Tau X-1,night-1,38,good,2000,4,2,0.8
Crab,night-2,38.5,good,2000,5,2,0.8
