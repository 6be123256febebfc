machine,year,benchmark,score,better
Aldgate Mark I,1953,Adder Loop,653000,lower
Corvus 100,1955,Adder Loop,114000,lower
Tamar Drum,1956,Adder Loop,344000,lower
Halden 7,1958,Adder Loop,24400,lower
Halden 7,1958,Ledger Mix,0.875,higher
Bexley Clerk,1960,Ledger Mix,0.283,higher
Corvus 300,1961,Ledger Mix,7.65,higher
Corvus 300,1961,Matrix 40,438,lower
Orrery 12,1963,Ledger Mix,1.48,higher
Orrery 12,1963,Matrix 40,2470,lower
Halden 60,1964,Ledger Mix,53.8,higher
Halden 60,1964,Matrix 40,69.0,lower
Halden 60,1964,Flintstone,641,higher
Wren 8,1966,Matrix 40,3520,lower
Corvus 500,1967,Ledger Mix,23.3,higher
Corvus 500,1967,Matrix 40,158,lower
Corvus 500,1967,Flintstone,346,higher
Halden 76,1969,Matrix 40,17.6,lower
Halden 76,1969,Flintstone,2090,higher
Wren 11,1971,Matrix 40,641,lower
Wren 11,1971,Flintstone,70.5,higher
Orrery 40,1972,Matrix 40,54.9,lower
Orrery 40,1972,Flintstone,669,higher
Orrery 40,1972,Prime Sieve,83.0,lower
Kestrel Kit,1975,Prime Sieve,6450,lower
Borealis 1,1976,Matrix 40,3.24,lower
Borealis 1,1976,Flintstone,12600,higher
Borealis 1,1976,Drywall,48500,higher
Meridian 780,1977,Matrix 40,118,lower
Meridian 780,1977,Flintstone,446,higher
Meridian 780,1977,Prime Sieve,166,lower
Meridian 780,1977,Drywall,1710,higher
Meridian 780,1977,Compile Race,6210,lower
Pippin Home,1978,Prime Sieve,4000,lower
Pippin Home,1978,Drywall,55.8,higher
Juniper PC,1981,Flintstone,84.1,higher
Juniper PC,1981,Prime Sieve,471,lower
Juniper PC,1981,Drywall,348,higher
Borealis X,1982,Flintstone,14100,higher
Borealis X,1982,Drywall,46300,higher
Marlow 68,1983,Prime Sieve,220,lower
Marlow 68,1983,Drywall,1250,higher
Marlow 68,1983,Compile Race,7970,lower
Juniper AT,1984,Flintstone,1460,higher
Juniper AT,1984,Prime Sieve,163,lower
Juniper AT,1984,Drywall,1320,higher
Juniper AT,1984,Compile Race,5720,lower
Borealis 2,1985,Flintstone,39100,higher
Borealis 2,1985,Drywall,230000,higher
Solent 3,1986,Flintstone,1200,higher
Solent 3,1986,Drywall,5890,higher
Solent 3,1986,Compile Race,1680,lower
Quince A3,1987,Prime Sieve,27.1,lower
Quince A3,1987,Drywall,7490,higher
Solent 4,1989,Drywall,25600,higher
Solent 4,1989,Compile Race,406,lower
Solent 4,1989,DeskMark 92,13.9,higher
Juniper 486,1990,Drywall,35800,higher
Juniper 486,1990,Compile Race,269,lower
Juniper 486,1990,DeskMark 92,15.9,higher
Vantage 21,1992,Drywall,365000,higher
Vantage 21,1992,Compile Race,25.9,lower
Vantage 21,1992,DeskMark 92,213,higher
Pocket Finch,1993,Drywall,11700,higher
Juniper Five,1994,Compile Race,40.5,lower
Juniper Five,1994,DeskMark 92,117,higher
Juniper Five,1994,Teapot Render,693,lower
Vantage 22,1996,DeskMark 92,717,higher
Vantage 22,1996,Teapot Render,111,lower
Solent Ultra,1997,DeskMark 92,360,higher
Solent Ultra,1997,Teapot Render,231,lower
Tern 700,1999,Teapot Render,72.2,lower
Tern 700,1999,DeskMark 2000,28.2,higher
Quince Slate,2001,DeskMark 2000,6.55,higher
Tern XP,2002,Teapot Render,16.6,lower
Tern XP,2002,DeskMark 2000,110,higher
Marlow G5,2004,DeskMark 2000,89.9,higher
Juniper Duo,2006,DeskMark 2000,365,higher
Juniper Duo,2006,Zip Sprint,981,higher
Finch Phone,2008,Zip Sprint,42.1,higher
Juniper Quad,2009,Zip Sprint,3040,higher
Ural Star 2,1962,Ministry Test,14,higher
Ural Star 6,1968,Ministry Test,310,higher
Ural Star 9,1979,Ministry Test,2600,higher
Lambda Engine,1984,List Reverse,8.2,lower
