target,segment,pointing,altitude_km,health,seconds,counts,transmission
Cyg X-1,ascent,off,31,good,900,11,
Cyg X-1,a,on,38.2,good,3600,3,0.78
Cyg X-1,b,off,38.3,good,3600,1,
Crab,a,on,38.5,good,2000,15,0.8
Cyg X-1,slew,,,bad,,,
Cyg X-1,c,on,38.4,good,3600,4,0.79
Cyg X-1,d,off,38.3,good,3600,3,
Crab,b,off,38.1,good,6000,7,0.8
