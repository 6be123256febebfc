machine,year,benchmark,score,better
Ada,1970,Mix,10,higher
Bea,1975,Mix,40,higher
Bea,1975,Sieve,60,lower
Cal,1980,Sieve,15,lower
