<svg xmlns="http://www.w3.org/2000/svg" width="1200" height="1226" viewBox="0 0 1200 1226">
<title>Old benchmarks on one scale</title>
<style>
svg { font-family: Helvetica, Arial, "Liberation Sans", sans-serif; font-size: 12px }
text { fill: #2b2a28 }
polyline { fill: none }
.paper { fill: #fdfbf6 }
.title { font-size: 26px; font-weight: bold }
.subtitle { font-size: 15px; fill: #9c4a06 }
.quiet { fill: #6f6a60 }
.grid { stroke: #e9e4d8 }
.baseline { stroke: #a9a293 }
.stairs { stroke: #f3b877; stroke-width: 3.5; stroke-linejoin: round }
.trend { stroke: #d9730d; stroke-width: 1.2; stroke-dasharray: 6 5; opacity: .6 }
.whisker { stroke-width: 1.3; opacity: .8 }
.also_ran .whisker { stroke: #39688f }
.also_ran .dot { fill: #39688f; stroke: #fdfbf6 }
.record .whisker, .doubtful_record .whisker { stroke: #7a3a05 }
.record .dot { fill: #d9730d; stroke: #7a3a05 }
.doubtful_record .dot { fill: #fdfbf6; stroke: #d9730d; stroke-width: 2 }
.reference { fill: none; stroke: #2b2a28; stroke-width: 1.4 }
.name { font-size: 11px; fill: #2c4a63; stroke: #fdfbf6; stroke-width: 3; stroke-linejoin: round; paint-order: stroke }
.holder { font-size: 12px; font-weight: bold; fill: #7a3a05 }
.leader { stroke: #8c8678; stroke-width: .7 }
.heading { font-size: 16px; font-weight: bold }
.band { fill: #f2eee3 }
.unlinked .dot { fill: #6f6a60 }
.bar { fill: #b9b2a2 }
.suspect { fill: #b3261e }
</style>
<rect class="paper" width="1200" height="1226"/>
<text class="title" x="32" y="42" dy=".35em" text-anchor="start">Old benchmarks on one scale</text>
<text class="subtitle" x="32" y="74" dy=".35em" text-anchor="start">The record doubled every 30 months (95% range 26 to 35)</text>
<text class="quiet" x="32" y="108" dy=".35em" text-anchor="start">Speed as a multiple of Meridian 780, on a logarithmic scale: 38 machines joined by 11 benchmarks</text>
<polyline class="grid" points="127.2,128 127.2,768"/>
<text class="quiet" x="127.2" y="782" dy=".35em" text-anchor="middle">1950</text>
<polyline class="grid" points="209.9,128 209.9,768"/>
<text class="quiet" x="209.9" y="782" dy=".35em" text-anchor="middle">1955</text>
<polyline class="grid" points="292.6,128 292.6,768"/>
<text class="quiet" x="292.6" y="782" dy=".35em" text-anchor="middle">1960</text>
<polyline class="grid" points="375.3,128 375.3,768"/>
<text class="quiet" x="375.3" y="782" dy=".35em" text-anchor="middle">1965</text>
<polyline class="grid" points="458,128 458,768"/>
<text class="quiet" x="458" y="782" dy=".35em" text-anchor="middle">1970</text>
<polyline class="grid" points="540.8,128 540.8,768"/>
<text class="quiet" x="540.8" y="782" dy=".35em" text-anchor="middle">1975</text>
<polyline class="grid" points="623.5,128 623.5,768"/>
<text class="quiet" x="623.5" y="782" dy=".35em" text-anchor="middle">1980</text>
<polyline class="grid" points="706.2,128 706.2,768"/>
<text class="quiet" x="706.2" y="782" dy=".35em" text-anchor="middle">1985</text>
<polyline class="grid" points="788.9,128 788.9,768"/>
<text class="quiet" x="788.9" y="782" dy=".35em" text-anchor="middle">1990</text>
<polyline class="grid" points="871.6,128 871.6,768"/>
<text class="quiet" x="871.6" y="782" dy=".35em" text-anchor="middle">1995</text>
<polyline class="grid" points="954.3,128 954.3,768"/>
<text class="quiet" x="954.3" y="782" dy=".35em" text-anchor="middle">2000</text>
<polyline class="grid" points="1037,128 1037,768"/>
<text class="quiet" x="1037" y="782" dy=".35em" text-anchor="middle">2005</text>
<polyline class="grid" points="1119.7,128 1119.7,768"/>
<text class="quiet" x="1119.7" y="782" dy=".35em" text-anchor="middle">2010</text>
<polyline class="grid" points="112,721.7 1168,721.7"/>
<text class="quiet" x="104" y="721.7" dy=".35em" text-anchor="end">0.001×</text>
<polyline class="grid" points="112,651.9 1168,651.9"/>
<text class="quiet" x="104" y="651.9" dy=".35em" text-anchor="end">0.01×</text>
<polyline class="grid" points="112,582.1 1168,582.1"/>
<text class="quiet" x="104" y="582.1" dy=".35em" text-anchor="end">0.1×</text>
<polyline class="baseline" points="112,512.3 1168,512.3"/>
<text class="quiet" x="104" y="512.3" dy=".35em" text-anchor="end">1×</text>
<polyline class="grid" points="112,442.5 1168,442.5"/>
<text class="quiet" x="104" y="442.5" dy=".35em" text-anchor="end">10×</text>
<polyline class="grid" points="112,372.7 1168,372.7"/>
<text class="quiet" x="104" y="372.7" dy=".35em" text-anchor="end">100×</text>
<polyline class="grid" points="112,302.9 1168,302.9"/>
<text class="quiet" x="104" y="302.9" dy=".35em" text-anchor="end">1,000×</text>
<polyline class="grid" points="112,233.1 1168,233.1"/>
<text class="quiet" x="104" y="233.1" dy=".35em" text-anchor="end">10,000×</text>
<polyline class="grid" points="112,163.3 1168,163.3"/>
<text class="quiet" x="104" y="163.3" dy=".35em" text-anchor="end">100,000×</text>
<polyline class="trend" points="176.8,648.9 1103.2,181.6"/>
<polyline class="stairs" points="176.8,722.9 209.9,722.9 209.9,670 259.5,670 259.5,623.2 309.2,623.2 309.2,556.7 358.8,556.7 358.8,499.7 441.5,499.7 441.5,461.7 557.3,461.7 557.3,408.2 656.5,408.2 656.5,407.7 706.2,407.7 706.2,368 822,368 822,344.4 888.1,344.4 888.1,304.9 937.7,304.9 937.7,290.5 987.4,290.5 987.4,247.6 1053.5,247.6 1053.5,212.1 1103.2,212.1 1103.2,177.8 1119.2,177.8"/>
<text class="name" x="581.8" y="502.3" dy=".35em" text-anchor="start">Meridian 780</text>
<text class="name holder" x="1093.2" y="177.8" dy=".35em" text-anchor="end">Juniper Quad</text>
<text class="name holder" x="1043.5" y="212.1" dy=".35em" text-anchor="end">Juniper Duo</text>
<text class="name holder" x="977.4" y="247.6" dy=".35em" text-anchor="end">Tern XP</text>
<text class="name holder" x="929.7" y="280.5" dy=".35em" text-anchor="end">Tern 700</text>
<text class="name holder" x="878.1" y="304.9" dy=".35em" text-anchor="end">Vantage 22</text>
<text class="name holder" x="812" y="344.4" dy=".35em" text-anchor="end">Vantage 21</text>
<text class="name holder" x="696.2" y="368" dy=".35em" text-anchor="end">Borealis 2 †</text>
<text class="name holder" x="648.5" y="397.7" dy=".35em" text-anchor="end">Borealis X</text>
<text class="name holder" x="547.3" y="408.2" dy=".35em" text-anchor="end">Borealis 1</text>
<text class="name holder" x="431.5" y="461.7" dy=".35em" text-anchor="end">Halden 76</text>
<text class="name holder" x="348.8" y="499.7" dy=".35em" text-anchor="end">Halden 60</text>
<text class="name holder" x="299.2" y="556.7" dy=".35em" text-anchor="end">Corvus 300</text>
<text class="name holder" x="249.5" y="623.2" dy=".35em" text-anchor="end">Halden 7</text>
<text class="name holder" x="199.9" y="670" dy=".35em" text-anchor="end">Corvus 100</text>
<polyline class="leader" points="176.8,722.9 198.8,744.9"/>
<text class="name holder" x="200.8" y="744.9" dy=".35em" text-anchor="start">Aldgate Mark I</text>
<text class="name" x="699.6" y="503.6" dy=".35em" text-anchor="start">Juniper AT †</text>
<text class="name" x="650" y="554.9" dy=".35em" text-anchor="start">Juniper PC †</text>
<text class="name" x="1096.6" y="307.5" dy=".35em" text-anchor="start">Finch Phone</text>
<text class="name" x="1030.5" y="254.5" dy=".35em" text-anchor="start">Marlow G5</text>
<text class="name" x="980.8" y="333.9" dy=".35em" text-anchor="start">Quince Slate</text>
<polyline class="leader" points="904.7,326.4 946.7,366.4"/>
<text class="name" x="948.7" y="366.4" dy=".35em" text-anchor="start">Solent Ultra</text>
<text class="name" x="865" y="359.6" dy=".35em" text-anchor="start">Juniper Five</text>
<text class="name" x="848.5" y="450.2" dy=".35em" text-anchor="start">Pocket Finch</text>
<text class="name" x="798.9" y="417.7" dy=".35em" text-anchor="start">Juniper 486</text>
<text class="name" x="762.3" y="426.6" dy=".35em" text-anchor="end">Solent 4</text>
<text class="name" x="749.2" y="461.4" dy=".35em" text-anchor="start">Quince A3</text>
<text class="name" x="712.7" y="474.7" dy=".35em" text-anchor="end">Solent 3</text>
<text class="name" x="681.1" y="529.8" dy=".35em" text-anchor="start">Marlow 68</text>
<text class="name" x="600.4" y="611.4" dy=".35em" text-anchor="start">Pippin Home</text>
<text class="name" x="530.8" y="625" dy=".35em" text-anchor="end">Kestrel Kit</text>
<text class="name" x="501.1" y="495.1" dy=".35em" text-anchor="start">Orrery 40</text>
<text class="name" x="484.6" y="567.5" dy=".35em" text-anchor="start">Wren 11</text>
<text class="name" x="418.4" y="522.7" dy=".35em" text-anchor="start">Corvus 500</text>
<text class="name" x="401.9" y="619.1" dy=".35em" text-anchor="start">Wren 8</text>
<text class="name" x="350.3" y="597.9" dy=".35em" text-anchor="start">Orrery 12</text>
<text class="name" x="302.6" y="657.5" dy=".35em" text-anchor="start">Bexley Clerk</text>
<text class="name" x="236.5" y="703.5" dy=".35em" text-anchor="start">Tamar Drum</text>
<g class="also_ran"><title>Tamar Drum (1956): 0.00183×, 95% range 0.00075 to 0.00445</title>
<polyline class="whisker" points="223.5,676.4 229.5,676.4 226.5,676.4 226.5,730.5 223.5,730.5 229.5,730.5"/>
<circle class="dot" cx="226.5" cy="703.5" r="4"/>
</g>
<g class="also_ran"><title>Bexley Clerk (1960): 0.00833×, 95% range 0.00454 to 0.0153</title>
<polyline class="whisker" points="289.6,639.1 295.6,639.1 292.6,639.1 292.6,675.9 289.6,675.9 295.6,675.9"/>
<circle class="dot" cx="292.6" cy="657.5" r="4"/>
</g>
<g class="also_ran"><title>Orrery 12 (1963): 0.0428×, 95% range 0.0274 to 0.067</title>
<polyline class="whisker" points="339.3,594.3 345.3,594.3 342.3,594.3 342.3,621.4 339.3,621.4 345.3,621.4"/>
<circle class="dot" cx="342.3" cy="607.9" r="4"/>
</g>
<g class="also_ran"><title>Wren 8 (1966): 0.0295×, 95% range 0.0172 to 0.0507</title>
<polyline class="whisker" points="388.9,602.7 394.9,602.7 391.9,602.7 391.9,635.5 388.9,635.5 394.9,635.5"/>
<circle class="dot" cx="391.9" cy="619.1" r="4"/>
</g>
<g class="also_ran"><title>Corvus 500 (1967): 0.71×, 95% range 0.488 to 1.03</title>
<polyline class="whisker" points="405.4,511.3 411.4,511.3 408.4,511.3 408.4,534.1 405.4,534.1 411.4,534.1"/>
<circle class="dot" cx="408.4" cy="522.7" r="4"/>
</g>
<g class="also_ran"><title>Wren 11 (1971): 0.162×, 95% range 0.108 to 0.243</title>
<polyline class="whisker" points="471.6,555.2 477.6,555.2 474.6,555.2 474.6,579.8 471.6,579.8 477.6,579.8"/>
<circle class="dot" cx="474.6" cy="567.5" r="4"/>
</g>
<g class="also_ran"><title>Orrery 40 (1972): 1.76×, 95% range 1.25 to 2.49</title>
<polyline class="whisker" points="488.1,484.7 494.1,484.7 491.1,484.7 491.1,505.6 488.1,505.6 494.1,505.6"/>
<circle class="dot" cx="491.1" cy="495.1" r="4"/>
</g>
<g class="also_ran"><title>Kestrel Kit (1975): 0.0243×, 95% range 0.0142 to 0.0415</title>
<polyline class="whisker" points="537.8,608.8 543.8,608.8 540.8,608.8 540.8,641.2 537.8,641.2 543.8,641.2"/>
<circle class="dot" cx="540.8" cy="625" r="4"/>
</g>
<g class="also_ran"><title>Meridian 780 (1977): 1×</title>
<polyline class="whisker" points="570.8,512.3 576.8,512.3 573.8,512.3 573.8,512.3 570.8,512.3 576.8,512.3"/>
<circle class="dot" cx="573.8" cy="512.3" r="4"/>
</g>
<g class="also_ran"><title>Pippin Home (1978): 0.0381×, 95% range 0.0255 to 0.0568</title>
<polyline class="whisker" points="587.4,599.3 593.4,599.3 590.4,599.3 590.4,623.5 587.4,623.5 593.4,623.5"/>
<circle class="dot" cx="590.4" cy="611.4" r="4"/>
</g>
<g class="also_ran"><title>Juniper PC (1981): 0.246×, 95% range 0.174 to 0.346</title>
<polyline class="whisker" points="637,544.5 643,544.5 640,544.5 640,565.3 637,565.3 643,565.3"/>
<circle class="dot" cx="640" cy="554.9" r="4"/>
</g>
<g class="also_ran"><title>Marlow 68 (1983): 0.782×, 95% range 0.552 to 1.11</title>
<polyline class="whisker" points="670.1,509.3 676.1,509.3 673.1,509.3 673.1,530.3 670.1,530.3 676.1,530.3"/>
<circle class="dot" cx="673.1" cy="519.8" r="4"/>
</g>
<g class="also_ran"><title>Juniper AT (1984): 1.33×, 95% range 0.976 to 1.83</title>
<polyline class="whisker" points="686.6,494.1 692.6,494.1 689.6,494.1 689.6,513.1 686.6,513.1 692.6,513.1"/>
<circle class="dot" cx="689.6" cy="503.6" r="4"/>
</g>
<g class="also_ran"><title>Solent 3 (1986): 3.45×, 95% range 2.45 to 4.87</title>
<polyline class="whisker" points="719.7,464.3 725.7,464.3 722.7,464.3 722.7,485.2 719.7,485.2 725.7,485.2"/>
<circle class="dot" cx="722.7" cy="474.7" r="4"/>
</g>
<g class="also_ran"><title>Quince A3 (1987): 5.36×, 95% range 3.6 to 8</title>
<polyline class="whisker" points="736.2,449.3 742.2,449.3 739.2,449.3 739.2,473.5 736.2,473.5 742.2,473.5"/>
<circle class="dot" cx="739.2" cy="461.4" r="4"/>
</g>
<g class="also_ran"><title>Solent 4 (1989): 16.9×, 95% range 11.7 to 24.4</title>
<polyline class="whisker" points="769.3,415.4 775.3,415.4 772.3,415.4 772.3,437.8 769.3,437.8 775.3,437.8"/>
<circle class="dot" cx="772.3" cy="426.6" r="4"/>
</g>
<g class="also_ran"><title>Juniper 486 (1990): 22.7×, 95% range 15.7 to 32.8</title>
<polyline class="whisker" points="785.9,406.5 791.9,406.5 788.9,406.5 788.9,428.9 785.9,428.9 791.9,428.9"/>
<circle class="dot" cx="788.9" cy="417.7" r="4"/>
</g>
<g class="also_ran"><title>Pocket Finch (1993): 7.76×, 95% range 4.6 to 13.1</title>
<polyline class="whisker" points="835.5,434.3 841.5,434.3 838.5,434.3 838.5,466.1 835.5,466.1 841.5,466.1"/>
<circle class="dot" cx="838.5" cy="450.2" r="4"/>
</g>
<g class="also_ran"><title>Juniper Five (1994): 154×, 95% range 101 to 235</title>
<polyline class="whisker" points="852,346.8 858,346.8 855,346.8 855,372.4 852,372.4 858,372.4"/>
<circle class="dot" cx="855" cy="359.6" r="4"/>
</g>
<g class="also_ran"><title>Solent Ultra (1997): 461×, 95% range 276 to 770</title>
<polyline class="whisker" points="901.7,310.8 907.7,310.8 904.7,310.8 904.7,342 901.7,342 907.7,342"/>
<circle class="dot" cx="904.7" cy="326.4" r="4"/>
</g>
<g class="also_ran"><title>Quince Slate (2001): 359×, 95% range 159 to 813</title>
<polyline class="whisker" points="967.8,309.2 973.8,309.2 970.8,309.2 970.8,358.7 967.8,358.7 973.8,358.7"/>
<circle class="dot" cx="970.8" cy="333.9" r="4"/>
</g>
<g class="also_ran"><title>Marlow G5 (2004): 4,930×, 95% range 2,180 to 11,200</title>
<polyline class="whisker" points="1017.5,229.8 1023.5,229.8 1020.5,229.8 1020.5,279.3 1017.5,279.3 1023.5,279.3"/>
<circle class="dot" cx="1020.5" cy="254.5" r="4"/>
</g>
<g class="also_ran"><title>Finch Phone (2008): 859×, 95% range 302 to 2,440</title>
<polyline class="whisker" points="1083.6,275.8 1089.6,275.8 1086.6,275.8 1086.6,339.2 1083.6,339.2 1089.6,339.2"/>
<circle class="dot" cx="1086.6" cy="307.5" r="4"/>
</g>
<g class="record"><title>Aldgate Mark I (1953): 0.000963×, 95% range 0.000395 to 0.00235</title>
<polyline class="whisker" points="173.8,695.9 179.8,695.9 176.8,695.9 176.8,749.9 173.8,749.9 179.8,749.9"/>
<circle class="dot" cx="176.8" cy="722.9" r="5"/>
</g>
<g class="record"><title>Corvus 100 (1955): 0.00551×, 95% range 0.00226 to 0.0134</title>
<polyline class="whisker" points="206.9,643 212.9,643 209.9,643 209.9,697 206.9,697 212.9,697"/>
<circle class="dot" cx="209.9" cy="670" r="5"/>
</g>
<g class="record"><title>Halden 7 (1958): 0.0258×, 95% range 0.014 to 0.0473</title>
<polyline class="whisker" points="256.5,604.8 262.5,604.8 259.5,604.8 259.5,641.6 256.5,641.6 262.5,641.6"/>
<circle class="dot" cx="259.5" cy="623.2" r="5"/>
</g>
<g class="record"><title>Corvus 300 (1961): 0.231×, 95% range 0.148 to 0.361</title>
<polyline class="whisker" points="306.2,543.2 312.2,543.2 309.2,543.2 309.2,570.3 306.2,570.3 312.2,570.3"/>
<circle class="dot" cx="309.2" cy="556.7" r="5"/>
</g>
<g class="record"><title>Halden 60 (1964): 1.52×, 95% range 1.04 to 2.21</title>
<polyline class="whisker" points="355.8,488.3 361.8,488.3 358.8,488.3 358.8,511 355.8,511 361.8,511"/>
<circle class="dot" cx="358.8" cy="499.7" r="5"/>
</g>
<g class="record"><title>Halden 76 (1969): 5.32×, 95% range 3.54 to 7.98</title>
<polyline class="whisker" points="438.5,449.4 444.5,449.4 441.5,449.4 441.5,474 438.5,474 444.5,474"/>
<circle class="dot" cx="441.5" cy="461.7" r="5"/>
</g>
<g class="record"><title>Borealis 1 (1976): 31×, 95% range 22 to 43.8</title>
<polyline class="whisker" points="554.3,397.8 560.3,397.8 557.3,397.8 557.3,418.7 554.3,418.7 560.3,418.7"/>
<circle class="dot" cx="557.3" cy="408.2" r="5"/>
</g>
<g class="doubtful_record"><title>Borealis X (1982): 31.5×, 95% range 21.2 to 46.8</title>
<polyline class="whisker" points="653.5,395.7 659.5,395.7 656.5,395.7 656.5,419.7 653.5,419.7 659.5,419.7"/>
<circle class="dot" cx="656.5" cy="407.7" r="5"/>
</g>
<g class="record"><title>Borealis 2 (1985): 117×, 95% range 78.8 to 174</title>
<polyline class="whisker" points="703.2,356 709.2,356 706.2,356 706.2,379.9 703.2,379.9 709.2,379.9"/>
<circle class="dot" cx="706.2" cy="368" r="5"/>
</g>
<g class="record"><title>Vantage 21 (1992): 255×, 95% range 176 to 368</title>
<polyline class="whisker" points="819,333.2 825,333.2 822,333.2 822,355.6 819,355.6 825,355.6"/>
<circle class="dot" cx="822" cy="344.4" r="5"/>
</g>
<g class="record"><title>Vantage 22 (1996): 938×, 95% range 561 to 1,570</title>
<polyline class="whisker" points="885.1,289.3 891.1,289.3 888.1,289.3 888.1,320.4 885.1,320.4 891.1,320.4"/>
<circle class="dot" cx="888.1" cy="304.9" r="5"/>
</g>
<g class="doubtful_record"><title>Tern 700 (1999): 1,510×, 95% range 800 to 2,830</title>
<polyline class="whisker" points="934.7,271.3 940.7,271.3 937.7,271.3 937.7,309.7 934.7,309.7 940.7,309.7"/>
<circle class="dot" cx="937.7" cy="290.5" r="5"/>
</g>
<g class="record"><title>Tern XP (2002): 6,200×, 95% range 3,290 to 11,700</title>
<polyline class="whisker" points="984.4,228.4 990.4,228.4 987.4,228.4 987.4,266.8 984.4,266.8 990.4,266.8"/>
<circle class="dot" cx="987.4" cy="247.6" r="5"/>
</g>
<g class="record"><title>Juniper Duo (2006): 20,000×, 95% range 8,850 to 45,300</title>
<polyline class="whisker" points="1050.5,187.3 1056.5,187.3 1053.5,187.3 1053.5,236.8 1050.5,236.8 1056.5,236.8"/>
<circle class="dot" cx="1053.5" cy="212.1" r="5"/>
</g>
<g class="record"><title>Juniper Quad (2009): 62,000×, 95% range 21,800 to 176,000</title>
<polyline class="whisker" points="1100.2,146.1 1106.2,146.1 1103.2,146.1 1103.2,209.4 1100.2,209.4 1106.2,209.4"/>
<circle class="dot" cx="1103.2" cy="177.8" r="5"/>
</g>
<circle class="reference" cx="573.8" cy="512.3" r="8"/>
<g class="record"><circle class="dot" cx="120" cy="814" r="5"/>
</g>
<text class="quiet" x="135" y="814" dy=".35em" text-anchor="start">Record holder</text>
<g class="doubtful_record"><circle class="dot" cx="236.9" cy="814" r="5"/>
</g>
<text class="quiet" x="251.9" y="814" dy=".35em" text-anchor="start">Record, but too close to call</text>
<g class="also_ran"><circle class="dot" cx="432.9" cy="814" r="4"/>
</g>
<text class="quiet" x="447.9" y="814" dy=".35em" text-anchor="start">Other machine</text>
<circle class="reference" cx="553.8" cy="814" r="8"/>
<text class="quiet" x="568.8" y="814" dy=".35em" text-anchor="start">Reference</text>
<g class="also_ran"><polyline class="whisker" points="647.2,806 653.2,806 650.2,806 650.2,822 647.2,822 653.2,822"/>
</g>
<text class="quiet" x="665.2" y="814" dy=".35em" text-anchor="start">95% range against the reference</text>
<polyline class="trend" points="859.1,818 875.1,810"/>
<text class="quiet" x="882.1" y="814" dy=".35em" text-anchor="start">Trend of the records</text>
<text class="heading" x="32" y="858" dy=".35em" text-anchor="start">Not on the scale</text>
<text class="quiet" x="32" y="879" dy=".35em" text-anchor="start">No chain of shared tests joins these machines to the reference. Speeds compare only within a band.</text>
<rect class="band" x="112" y="896" width="1056" height="88"/>
<text class="quiet" x="120" y="910" dy=".35em" text-anchor="start">Tested on Ministry Test</text>
<g class="unlinked"><title>Ural Star 2 (1962): 1×</title>
<circle class="dot" cx="325.7" cy="930" r="4"/>
<text class="words" x="335.7" y="930" dy=".35em" text-anchor="start">Ural Star 2 (1962): 1×</text>
</g>
<g class="unlinked"><title>Ural Star 6 (1968): 22.1×, 95% range 9.22 to 53.2</title>
<circle class="dot" cx="425" cy="950" r="4"/>
<text class="words" x="435" y="950" dy=".35em" text-anchor="start">Ural Star 6 (1968): 22.1×, 95% range 9.22 to 53.2</text>
</g>
<g class="unlinked"><title>Ural Star 9 (1979): 186×, 95% range 77.3 to 446</title>
<circle class="dot" cx="606.9" cy="970" r="4"/>
<text class="words" x="616.9" y="970" dy=".35em" text-anchor="start">Ural Star 9 (1979): 186×, 95% range 77.3 to 446</text>
</g>
<rect class="band" x="112" y="990" width="1056" height="48"/>
<text class="quiet" x="120" y="1004" dy=".35em" text-anchor="start">Tested on List Reverse</text>
<g class="unlinked"><title>Lambda Engine (1984)</title>
<circle class="dot" cx="689.6" cy="1024" r="4"/>
<text class="words" x="699.6" y="1024" dy=".35em" text-anchor="start">Lambda Engine (1984)</text>
</g>
<text class="heading" x="32" y="1068" dy=".35em" text-anchor="start">† Scores that disagree most</text>
<text class="quiet" x="32" y="1089" dy=".35em" text-anchor="start">They stay in the fit. Chance alone puts about one score in 20 beyond 2 standard errors.</text>
<text class="words" x="112" y="1114" dy=".35em" text-anchor="start">Juniper AT on Flintstone</text>
<text class="words" x="504" y="1114" dy=".35em" text-anchor="start">4.23× faster than the other scores predict</text>
<rect class="bar suspect" x="822" y="1108" width="220" height="12"/>
<text class="quiet" x="1050" y="1114" dy=".35em" text-anchor="start">9.0 standard errors</text>
<text class="words" x="112" y="1134" dy=".35em" text-anchor="start">Juniper AT on Drywall</text>
<text class="words" x="504" y="1134" dy=".35em" text-anchor="start">1.86× slower than the other scores predict</text>
<rect class="bar" x="822" y="1128" width="58.5" height="12"/>
<text class="quiet" x="888.5" y="1134" dy=".35em" text-anchor="start">2.4 standard errors</text>
<text class="words" x="112" y="1154" dy=".35em" text-anchor="start">Juniper AT on Prime Sieve</text>
<text class="words" x="504" y="1154" dy=".35em" text-anchor="start">1.69× slower than the other scores predict</text>
<rect class="bar" x="822" y="1148" width="46.3" height="12"/>
<text class="quiet" x="876.3" y="1154" dy=".35em" text-anchor="start">1.9 standard errors</text>
<text class="words" x="112" y="1174" dy=".35em" text-anchor="start">Juniper PC on Prime Sieve</text>
<text class="words" x="504" y="1174" dy=".35em" text-anchor="start">1.72× faster than the other scores predict</text>
<rect class="bar" x="822" y="1168" width="44.9" height="12"/>
<text class="quiet" x="874.9" y="1174" dy=".35em" text-anchor="start">1.8 standard errors</text>
<text class="words" x="112" y="1194" dy=".35em" text-anchor="start">Borealis 2 on Drywall</text>
<text class="words" x="504" y="1194" dy=".35em" text-anchor="start">1.82× faster than the other scores predict</text>
<rect class="bar" x="822" y="1188" width="44.2" height="12"/>
<text class="quiet" x="874.2" y="1194" dy=".35em" text-anchor="start">1.8 standard errors</text>
</svg>
