<svg xmlns="http://www.w3.org/2000/svg" width="1200" height="1308" viewBox="0 0 1200 1308">
<title>Old benchmarks on one scale</title>
<style>
svg { font-family: Helvetica, Arial, "Liberation Sans", sans-serif; font-size: 12px }
text { fill: #2b2a28 }
polyline { fill: none }
.paper { fill: #fdfbf6 }
.title { font-size: 26px; font-weight: bold }
.subtitle { font-size: 15px; fill: #9c4a06 }
.quiet { fill: #6f6a60 }
.grid { stroke: #e9e4d8 }
.baseline { stroke: #a9a293 }
.stairs { stroke: #f3b877; stroke-width: 3.5; stroke-linejoin: round }
.trend { stroke: #d9730d; stroke-width: 1.2; stroke-dasharray: 6 5; opacity: .6 }
.whisker { stroke-width: 1.3; opacity: .8 }
.also_ran .whisker { stroke: #39688f }
.also_ran .dot { fill: #39688f; stroke: #fdfbf6 }
.record .whisker, .doubtful_record .whisker { stroke: #7a3a05 }
.record .dot { fill: #d9730d; stroke: #7a3a05 }
.doubtful_record .dot { fill: #fdfbf6; stroke: #d9730d; stroke-width: 2 }
.reference { fill: none; stroke: #2b2a28; stroke-width: 1.4 }
.name { font-size: 11px; fill: #2c4a63; stroke: #fdfbf6; stroke-width: 3; stroke-linejoin: round; paint-order: stroke }
.holder { font-size: 12px; font-weight: bold; fill: #7a3a05 }
.leader { stroke: #8c8678; stroke-width: .7 }
.heading { font-size: 16px; font-weight: bold }
.band { fill: #f2eee3 }
.unlinked .dot { fill: #6f6a60 }
.bar { fill: #b9b2a2 }
.suspect { fill: #b3261e }
</style>
<rect class="paper" width="1200" height="1308"/>
<text class="title" x="32" y="42" dy=".35em" text-anchor="start">Old benchmarks on one scale</text>
<text class="subtitle" x="32" y="74" dy=".35em" text-anchor="start">The record doubled every 31 months (95% range 27 to 36)</text>
<text class="quiet" x="32" y="108" dy=".35em" text-anchor="start">Speed as a multiple of Meridian 780, on a logarithmic scale: 38 machines joined by 11 benchmarks, with 1 score set aside</text>
<polyline class="grid" points="127.2,128 127.2,768"/>
<text class="quiet" x="127.2" y="782" dy=".35em" text-anchor="middle">1950</text>
<polyline class="grid" points="209.9,128 209.9,768"/>
<text class="quiet" x="209.9" y="782" dy=".35em" text-anchor="middle">1955</text>
<polyline class="grid" points="292.6,128 292.6,768"/>
<text class="quiet" x="292.6" y="782" dy=".35em" text-anchor="middle">1960</text>
<polyline class="grid" points="375.3,128 375.3,768"/>
<text class="quiet" x="375.3" y="782" dy=".35em" text-anchor="middle">1965</text>
<polyline class="grid" points="458,128 458,768"/>
<text class="quiet" x="458" y="782" dy=".35em" text-anchor="middle">1970</text>
<polyline class="grid" points="540.8,128 540.8,768"/>
<text class="quiet" x="540.8" y="782" dy=".35em" text-anchor="middle">1975</text>
<polyline class="grid" points="623.5,128 623.5,768"/>
<text class="quiet" x="623.5" y="782" dy=".35em" text-anchor="middle">1980</text>
<polyline class="grid" points="706.2,128 706.2,768"/>
<text class="quiet" x="706.2" y="782" dy=".35em" text-anchor="middle">1985</text>
<polyline class="grid" points="788.9,128 788.9,768"/>
<text class="quiet" x="788.9" y="782" dy=".35em" text-anchor="middle">1990</text>
<polyline class="grid" points="871.6,128 871.6,768"/>
<text class="quiet" x="871.6" y="782" dy=".35em" text-anchor="middle">1995</text>
<polyline class="grid" points="954.3,128 954.3,768"/>
<text class="quiet" x="954.3" y="782" dy=".35em" text-anchor="middle">2000</text>
<polyline class="grid" points="1037,128 1037,768"/>
<text class="quiet" x="1037" y="782" dy=".35em" text-anchor="middle">2005</text>
<polyline class="grid" points="1119.7,128 1119.7,768"/>
<text class="quiet" x="1119.7" y="782" dy=".35em" text-anchor="middle">2010</text>
<polyline class="grid" points="112,735.7 1168,735.7"/>
<text class="quiet" x="104" y="735.7" dy=".35em" text-anchor="end">0.001×</text>
<polyline class="grid" points="112,662.1 1168,662.1"/>
<text class="quiet" x="104" y="662.1" dy=".35em" text-anchor="end">0.01×</text>
<polyline class="grid" points="112,588.6 1168,588.6"/>
<text class="quiet" x="104" y="588.6" dy=".35em" text-anchor="end">0.1×</text>
<polyline class="baseline" points="112,515 1168,515"/>
<text class="quiet" x="104" y="515" dy=".35em" text-anchor="end">1×</text>
<polyline class="grid" points="112,441.4 1168,441.4"/>
<text class="quiet" x="104" y="441.4" dy=".35em" text-anchor="end">10×</text>
<polyline class="grid" points="112,367.8 1168,367.8"/>
<text class="quiet" x="104" y="367.8" dy=".35em" text-anchor="end">100×</text>
<polyline class="grid" points="112,294.2 1168,294.2"/>
<text class="quiet" x="104" y="294.2" dy=".35em" text-anchor="end">1,000×</text>
<polyline class="grid" points="112,220.7 1168,220.7"/>
<text class="quiet" x="104" y="220.7" dy=".35em" text-anchor="end">10,000×</text>
<polyline class="grid" points="112,147.1 1168,147.1"/>
<text class="quiet" x="104" y="147.1" dy=".35em" text-anchor="end">100,000×</text>
<polyline class="trend" points="176.8,654.8 1103.2,169.4"/>
<polyline class="stairs" points="176.8,733.8 209.9,733.8 209.9,678.1 259.5,678.1 259.5,628.8 309.2,628.8 309.2,559 358.8,559 358.8,498.2 441.5,498.2 441.5,458.1 557.3,458.1 557.3,403.4 656.5,403.4 656.5,403.3 706.2,403.3 706.2,361.3 822,361.3 822,340.3 888.1,340.3 888.1,298.8 937.7,298.8 937.7,283.8 987.4,283.8 987.4,238.5 1053.5,238.5 1053.5,201.1 1103.2,201.1 1103.2,164.9 1119.2,164.9"/>
<text class="name" x="581.8" y="505" dy=".35em" text-anchor="start">Meridian 780 †</text>
<text class="name holder" x="1093.2" y="164.9" dy=".35em" text-anchor="end">Juniper Quad</text>
<text class="name holder" x="1043.5" y="201.1" dy=".35em" text-anchor="end">Juniper Duo</text>
<text class="name holder" x="977.4" y="238.5" dy=".35em" text-anchor="end">Tern XP</text>
<text class="name holder" x="927.7" y="283.8" dy=".35em" text-anchor="end">Tern 700</text>
<text class="name holder" x="878.1" y="298.8" dy=".35em" text-anchor="end">Vantage 22</text>
<text class="name holder" x="812" y="340.3" dy=".35em" text-anchor="end">Vantage 21</text>
<text class="name holder" x="696.2" y="361.3" dy=".35em" text-anchor="end">Borealis 2 †</text>
<text class="name holder" x="648.5" y="393.3" dy=".35em" text-anchor="end">Borealis X</text>
<text class="name holder" x="547.3" y="403.4" dy=".35em" text-anchor="end">Borealis 1</text>
<text class="name holder" x="431.5" y="458.1" dy=".35em" text-anchor="end">Halden 76</text>
<text class="name holder" x="348.8" y="498.2" dy=".35em" text-anchor="end">Halden 60</text>
<text class="name holder" x="299.2" y="559" dy=".35em" text-anchor="end">Corvus 300</text>
<text class="name holder" x="249.5" y="628.8" dy=".35em" text-anchor="end">Halden 7</text>
<text class="name holder" x="199.9" y="678.1" dy=".35em" text-anchor="end">Corvus 100</text>
<text class="name holder" x="184.8" y="743.8" dy=".35em" text-anchor="start">Aldgate Mark I</text>
<text class="name" x="650" y="559.7" dy=".35em" text-anchor="start">Juniper PC †</text>
<text class="name" x="418.4" y="522.5" dy=".35em" text-anchor="start">Corvus 500 †</text>
<text class="name" x="697.6" y="507.9" dy=".35em" text-anchor="start">Juniper AT ‡</text>
<text class="name" x="1096.6" y="301.7" dy=".35em" text-anchor="start">Finch Phone</text>
<text class="name" x="1028.5" y="255.9" dy=".35em" text-anchor="start">Marlow G5</text>
<text class="name" x="980.8" y="329.5" dy=".35em" text-anchor="start">Quince Slate</text>
<text class="name" x="912.7" y="311.5" dy=".35em" text-anchor="start">Solent Ultra</text>
<text class="name" x="865" y="356.7" dy=".35em" text-anchor="start">Juniper Five</text>
<text class="name" x="848.5" y="451.1" dy=".35em" text-anchor="start">Pocket Finch</text>
<text class="name" x="798.9" y="417.6" dy=".35em" text-anchor="start">Juniper 486</text>
<text class="name" x="762.3" y="427" dy=".35em" text-anchor="end">Solent 4</text>
<text class="name" x="749.2" y="463.3" dy=".35em" text-anchor="start">Quince A3</text>
<text class="name" x="712.7" y="475.4" dy=".35em" text-anchor="end">Solent 3</text>
<text class="name" x="663.1" y="525.2" dy=".35em" text-anchor="end">Marlow 68</text>
<text class="name" x="600.4" y="621.4" dy=".35em" text-anchor="start">Pippin Home</text>
<text class="name" x="550.8" y="636.1" dy=".35em" text-anchor="start">Kestrel Kit</text>
<text class="name" x="501.1" y="495.3" dy=".35em" text-anchor="start">Orrery 40</text>
<text class="name" x="484.6" y="569.6" dy=".35em" text-anchor="start">Wren 11</text>
<text class="name" x="401.9" y="625" dy=".35em" text-anchor="start">Wren 8</text>
<text class="name" x="350.3" y="602.9" dy=".35em" text-anchor="start">Orrery 12</text>
<text class="name" x="302.6" y="664.9" dy=".35em" text-anchor="start">Bexley Clerk</text>
<text class="name" x="236.5" y="713.4" dy=".35em" text-anchor="start">Tamar Drum</text>
<g class="also_ran"><title>Tamar Drum (1956): 0.00201×, 95% range 0.00122 to 0.00333</title>
<polyline class="whisker" points="223.5,697.3 229.5,697.3 226.5,697.3 226.5,729.4 223.5,729.4 229.5,729.4"/>
<circle class="dot" cx="226.5" cy="713.4" r="4"/>
</g>
<g class="also_ran"><title>Bexley Clerk (1960): 0.00918×, 95% range 0.00652 to 0.0129</title>
<polyline class="whisker" points="289.6,653.9 295.6,653.9 292.6,653.9 292.6,675.8 289.6,675.8 295.6,675.8"/>
<circle class="dot" cx="292.6" cy="664.9" r="4"/>
</g>
<g class="also_ran"><title>Orrery 12 (1963): 0.0467×, 95% range 0.0363 to 0.0602</title>
<polyline class="whisker" points="339.3,604.8 345.3,604.8 342.3,604.8 342.3,620.9 339.3,620.9 345.3,620.9"/>
<circle class="dot" cx="342.3" cy="612.9" r="4"/>
</g>
<g class="also_ran"><title>Wren 8 (1966): 0.0319×, 95% range 0.0235 to 0.0433</title>
<polyline class="whisker" points="388.9,615.3 394.9,615.3 391.9,615.3 391.9,634.8 388.9,634.8 394.9,634.8"/>
<circle class="dot" cx="391.9" cy="625" r="4"/>
</g>
<g class="also_ran"><title>Corvus 500 (1967): 0.789×, 95% range 0.638 to 0.976</title>
<polyline class="whisker" points="405.4,515.7 411.4,515.7 408.4,515.7 408.4,529.3 405.4,529.3 411.4,529.3"/>
<circle class="dot" cx="408.4" cy="522.5" r="4"/>
</g>
<g class="also_ran"><title>Wren 11 (1971): 0.181×, 95% range 0.144 to 0.227</title>
<polyline class="whisker" points="471.6,562.3 477.6,562.3 474.6,562.3 474.6,577 471.6,577 477.6,577"/>
<circle class="dot" cx="474.6" cy="569.6" r="4"/>
</g>
<g class="also_ran"><title>Orrery 40 (1972): 1.85×, 95% range 1.52 to 2.25</title>
<polyline class="whisker" points="488.1,489.1 494.1,489.1 491.1,489.1 491.1,501.5 488.1,501.5 494.1,501.5"/>
<circle class="dot" cx="491.1" cy="495.3" r="4"/>
</g>
<g class="also_ran"><title>Kestrel Kit (1975): 0.0226×, 95% range 0.0167 to 0.0305</title>
<polyline class="whisker" points="537.8,626.5 543.8,626.5 540.8,626.5 540.8,645.8 537.8,645.8 543.8,645.8"/>
<circle class="dot" cx="540.8" cy="636.1" r="4"/>
</g>
<g class="also_ran"><title>Meridian 780 (1977): 1×</title>
<polyline class="whisker" points="570.8,515 576.8,515 573.8,515 573.8,515 570.8,515 576.8,515"/>
<circle class="dot" cx="573.8" cy="515" r="4"/>
</g>
<g class="also_ran"><title>Pippin Home (1978): 0.0358×, 95% range 0.0286 to 0.0448</title>
<polyline class="whisker" points="587.4,614.2 593.4,614.2 590.4,614.2 590.4,628.6 587.4,628.6 593.4,628.6"/>
<circle class="dot" cx="590.4" cy="621.4" r="4"/>
</g>
<g class="also_ran"><title>Juniper PC (1981): 0.247×, 95% range 0.204 to 0.3</title>
<polyline class="whisker" points="637,553.5 643,553.5 640,553.5 640,565.8 637,565.8 643,565.8"/>
<circle class="dot" cx="640" cy="559.7" r="4"/>
</g>
<g class="also_ran"><title>Marlow 68 (1983): 0.726×, 95% range 0.597 to 0.884</title>
<polyline class="whisker" points="670.1,518.9 676.1,518.9 673.1,518.9 673.1,531.5 670.1,531.5 676.1,531.5"/>
<circle class="dot" cx="673.1" cy="525.2" r="4"/>
</g>
<g class="also_ran"><title>Juniper AT (1984): 0.913×, 95% range 0.75 to 1.11</title>
<polyline class="whisker" points="686.6,511.6 692.6,511.6 689.6,511.6 689.6,524.2 686.6,524.2 692.6,524.2"/>
<circle class="dot" cx="689.6" cy="517.9" r="4"/>
</g>
<g class="also_ran"><title>Solent 3 (1986): 3.45×, 95% range 2.84 to 4.19</title>
<polyline class="whisker" points="719.7,469.2 725.7,469.2 722.7,469.2 722.7,481.6 719.7,481.6 725.7,481.6"/>
<circle class="dot" cx="722.7" cy="475.4" r="4"/>
</g>
<g class="also_ran"><title>Quince A3 (1987): 5.04×, 95% range 4.02 to 6.31</title>
<polyline class="whisker" points="736.2,456.1 742.2,456.1 739.2,456.1 739.2,470.5 736.2,470.5 742.2,470.5"/>
<circle class="dot" cx="739.2" cy="463.3" r="4"/>
</g>
<g class="also_ran"><title>Solent 4 (1989): 15.7×, 95% range 12.7 to 19.3</title>
<polyline class="whisker" points="769.3,420.3 775.3,420.3 772.3,420.3 772.3,433.7 769.3,433.7 775.3,433.7"/>
<circle class="dot" cx="772.3" cy="427" r="4"/>
</g>
<g class="also_ran"><title>Juniper 486 (1990): 21×, 95% range 17.1 to 25.9</title>
<polyline class="whisker" points="785.9,411 791.9,411 788.9,411 788.9,424.3 785.9,424.3 791.9,424.3"/>
<circle class="dot" cx="788.9" cy="417.6" r="4"/>
</g>
<g class="also_ran"><title>Pocket Finch (1993): 7.38×, 95% range 5.5 to 9.92</title>
<polyline class="whisker" points="835.5,441.7 841.5,441.7 838.5,441.7 838.5,460.5 835.5,460.5 841.5,460.5"/>
<circle class="dot" cx="838.5" cy="451.1" r="4"/>
</g>
<g class="also_ran"><title>Juniper Five (1994): 142×, 95% range 111 to 180</title>
<polyline class="whisker" points="852,349.1 858,349.1 855,349.1 855,364.3 852,364.3 858,364.3"/>
<circle class="dot" cx="855" cy="356.7" r="4"/>
</g>
<g class="also_ran"><title>Solent Ultra (1997): 426×, 95% range 318 to 569</title>
<polyline class="whisker" points="901.7,312.3 907.7,312.3 904.7,312.3 904.7,330.8 901.7,330.8 907.7,330.8"/>
<circle class="dot" cx="904.7" cy="321.5" r="4"/>
</g>
<g class="also_ran"><title>Quince Slate (2001): 331×, 95% range 209 to 525</title>
<polyline class="whisker" points="967.8,314.8 973.8,314.8 970.8,314.8 970.8,344.3 967.8,344.3 973.8,344.3"/>
<circle class="dot" cx="970.8" cy="329.5" r="4"/>
</g>
<g class="also_ran"><title>Marlow G5 (2004): 4,550×, 95% range 2,870 to 7,200</title>
<polyline class="whisker" points="1017.5,231.1 1023.5,231.1 1020.5,231.1 1020.5,260.6 1017.5,260.6 1023.5,260.6"/>
<circle class="dot" cx="1020.5" cy="245.9" r="4"/>
</g>
<g class="also_ran"><title>Finch Phone (2008): 792×, 95% range 440 to 1,430</title>
<polyline class="whisker" points="1083.6,282.9 1089.6,282.9 1086.6,282.9 1086.6,320.5 1083.6,320.5 1089.6,320.5"/>
<circle class="dot" cx="1086.6" cy="301.7" r="4"/>
</g>
<g class="record"><title>Aldgate Mark I (1953): 0.00106×, 95% range 0.000642 to 0.00175</title>
<polyline class="whisker" points="173.8,717.8 179.8,717.8 176.8,717.8 176.8,749.9 173.8,749.9 179.8,749.9"/>
<circle class="dot" cx="176.8" cy="733.8" r="5"/>
</g>
<g class="record"><title>Corvus 100 (1955): 0.00607×, 95% range 0.00368 to 0.01</title>
<polyline class="whisker" points="206.9,662 212.9,662 209.9,662 209.9,694.1 206.9,694.1 212.9,694.1"/>
<circle class="dot" cx="209.9" cy="678.1" r="5"/>
</g>
<g class="record"><title>Halden 7 (1958): 0.0284×, 95% range 0.0201 to 0.04</title>
<polyline class="whisker" points="256.5,617.8 262.5,617.8 259.5,617.8 259.5,639.7 256.5,639.7 262.5,639.7"/>
<circle class="dot" cx="259.5" cy="628.8" r="5"/>
</g>
<g class="record"><title>Corvus 300 (1961): 0.252×, 95% range 0.196 to 0.325</title>
<polyline class="whisker" points="306.2,550.9 312.2,550.9 309.2,550.9 309.2,567.1 306.2,567.1 312.2,567.1"/>
<circle class="dot" cx="309.2" cy="559" r="5"/>
</g>
<g class="record"><title>Halden 60 (1964): 1.69×, 95% range 1.36 to 2.09</title>
<polyline class="whisker" points="355.8,491.4 361.8,491.4 358.8,491.4 358.8,505 355.8,505 361.8,505"/>
<circle class="dot" cx="358.8" cy="498.2" r="5"/>
</g>
<g class="record"><title>Halden 76 (1969): 5.94×, 95% range 4.72 to 7.47</title>
<polyline class="whisker" points="438.5,450.7 444.5,450.7 441.5,450.7 441.5,465.4 438.5,465.4 444.5,465.4"/>
<circle class="dot" cx="441.5" cy="458.1" r="5"/>
</g>
<g class="record"><title>Borealis 1 (1976): 32.8×, 95% range 27 to 39.9</title>
<polyline class="whisker" points="554.3,397.2 560.3,397.2 557.3,397.2 557.3,409.6 554.3,409.6 560.3,409.6"/>
<circle class="dot" cx="557.3" cy="403.4" r="5"/>
</g>
<g class="doubtful_record"><title>Borealis X (1982): 33×, 95% range 26.4 to 41.2</title>
<polyline class="whisker" points="653.5,396.1 659.5,396.1 656.5,396.1 656.5,410.4 653.5,410.4 659.5,410.4"/>
<circle class="dot" cx="656.5" cy="403.3" r="5"/>
</g>
<g class="record"><title>Borealis 2 (1985): 122×, 95% range 98 to 153</title>
<polyline class="whisker" points="703.2,354.2 709.2,354.2 706.2,354.2 706.2,368.5 703.2,368.5 709.2,368.5"/>
<circle class="dot" cx="706.2" cy="361.3" r="5"/>
</g>
<g class="record"><title>Vantage 21 (1992): 236×, 95% range 192 to 291</title>
<polyline class="whisker" points="819,333.7 825,333.7 822,333.7 822,347 819,347 825,347"/>
<circle class="dot" cx="822" cy="340.3" r="5"/>
</g>
<g class="record"><title>Vantage 22 (1996): 866×, 95% range 648 to 1,160</title>
<polyline class="whisker" points="885.1,289.6 891.1,289.6 888.1,289.6 888.1,308.1 885.1,308.1 891.1,308.1"/>
<circle class="dot" cx="888.1" cy="298.8" r="5"/>
</g>
<g class="record"><title>Tern 700 (1999): 1,390×, 95% range 971 to 1,980</title>
<polyline class="whisker" points="934.7,272.4 940.7,272.4 937.7,272.4 937.7,295.2 934.7,295.2 940.7,295.2"/>
<circle class="dot" cx="937.7" cy="283.8" r="5"/>
</g>
<g class="record"><title>Tern XP (2002): 5,720×, 95% range 4,000 to 8,170</title>
<polyline class="whisker" points="984.4,227.1 990.4,227.1 987.4,227.1 987.4,249.9 984.4,249.9 990.4,249.9"/>
<circle class="dot" cx="987.4" cy="238.5" r="5"/>
</g>
<g class="record"><title>Juniper Duo (2006): 18,500×, 95% range 11,600 to 29,200</title>
<polyline class="whisker" points="1050.5,186.4 1056.5,186.4 1053.5,186.4 1053.5,215.8 1050.5,215.8 1056.5,215.8"/>
<circle class="dot" cx="1053.5" cy="201.1" r="5"/>
</g>
<g class="record"><title>Juniper Quad (2009): 57,200×, 95% range 31,700 to 103,000</title>
<polyline class="whisker" points="1100.2,146.1 1106.2,146.1 1103.2,146.1 1103.2,183.8 1100.2,183.8 1106.2,183.8"/>
<circle class="dot" cx="1103.2" cy="164.9" r="5"/>
</g>
<circle class="reference" cx="573.8" cy="515" r="8"/>
<g class="record"><circle class="dot" cx="120" cy="814" r="5"/>
</g>
<text class="quiet" x="135" y="814" dy=".35em" text-anchor="start">Record holder</text>
<g class="doubtful_record"><circle class="dot" cx="236.9" cy="814" r="5"/>
</g>
<text class="quiet" x="251.9" y="814" dy=".35em" text-anchor="start">Record, but too close to call</text>
<g class="also_ran"><circle class="dot" cx="432.9" cy="814" r="4"/>
</g>
<text class="quiet" x="447.9" y="814" dy=".35em" text-anchor="start">Other machine</text>
<circle class="reference" cx="553.8" cy="814" r="8"/>
<text class="quiet" x="568.8" y="814" dy=".35em" text-anchor="start">Reference</text>
<g class="also_ran"><polyline class="whisker" points="647.2,806 653.2,806 650.2,806 650.2,822 647.2,822 653.2,822"/>
</g>
<text class="quiet" x="665.2" y="814" dy=".35em" text-anchor="start">95% range against the reference</text>
<polyline class="trend" points="859.1,818 875.1,810"/>
<text class="quiet" x="882.1" y="814" dy=".35em" text-anchor="start">Trend of the records</text>
<text class="heading" x="32" y="858" dy=".35em" text-anchor="start">Not on the scale</text>
<text class="quiet" x="32" y="879" dy=".35em" text-anchor="start">No chain of shared tests joins these machines to the reference. Speeds compare only within a band.</text>
<rect class="band" x="112" y="896" width="1056" height="88"/>
<text class="quiet" x="120" y="910" dy=".35em" text-anchor="start">Tested on Ministry Test</text>
<g class="unlinked"><title>Ural Star 2 (1962): 1×</title>
<circle class="dot" cx="325.7" cy="930" r="4"/>
<text class="words" x="335.7" y="930" dy=".35em" text-anchor="start">Ural Star 2 (1962): 1×</text>
</g>
<g class="unlinked"><title>Ural Star 6 (1968): 22.1×, 95% range 9.22 to 53.2</title>
<circle class="dot" cx="425" cy="950" r="4"/>
<text class="words" x="435" y="950" dy=".35em" text-anchor="start">Ural Star 6 (1968): 22.1×, 95% range 9.22 to 53.2</text>
</g>
<g class="unlinked"><title>Ural Star 9 (1979): 186×, 95% range 77.3 to 446</title>
<circle class="dot" cx="606.9" cy="970" r="4"/>
<text class="words" x="616.9" y="970" dy=".35em" text-anchor="start">Ural Star 9 (1979): 186×, 95% range 77.3 to 446</text>
</g>
<rect class="band" x="112" y="990" width="1056" height="48"/>
<text class="quiet" x="120" y="1004" dy=".35em" text-anchor="start">Tested on List Reverse</text>
<g class="unlinked"><title>Lambda Engine (1984)</title>
<circle class="dot" cx="689.6" cy="1024" r="4"/>
<text class="words" x="699.6" y="1024" dy=".35em" text-anchor="start">Lambda Engine (1984)</text>
</g>
<text class="heading" x="32" y="1068" dy=".35em" text-anchor="start">† Scores that disagree most</text>
<text class="quiet" x="32" y="1089" dy=".35em" text-anchor="start">They stay in the fit. Chance alone puts about one score in 20 beyond 2 standard errors.</text>
<text class="words" x="112" y="1114" dy=".35em" text-anchor="start">Juniper PC on Prime Sieve</text>
<text class="words" x="504" y="1114" dy=".35em" text-anchor="start">1.49× faster than the other scores predict</text>
<rect class="bar" x="822" y="1108" width="137.4" height="12"/>
<text class="quiet" x="967.4" y="1114" dy=".35em" text-anchor="start">2.5 standard errors</text>
<text class="words" x="112" y="1134" dy=".35em" text-anchor="start">Borealis 2 on Drywall</text>
<text class="words" x="504" y="1134" dy=".35em" text-anchor="start">1.48× faster than the other scores predict</text>
<rect class="bar" x="822" y="1128" width="115.7" height="12"/>
<text class="quiet" x="945.7" y="1134" dy=".35em" text-anchor="start">2.1 standard errors</text>
<text class="words" x="112" y="1154" dy=".35em" text-anchor="start">Borealis 2 on Flintstone</text>
<text class="words" x="504" y="1154" dy=".35em" text-anchor="start">1.48× slower than the other scores predict</text>
<rect class="bar" x="822" y="1148" width="115.7" height="12"/>
<text class="quiet" x="945.7" y="1154" dy=".35em" text-anchor="start">2.1 standard errors</text>
<text class="words" x="112" y="1174" dy=".35em" text-anchor="start">Corvus 500 on Flintstone</text>
<text class="words" x="504" y="1174" dy=".35em" text-anchor="start">1.32× faster than the other scores predict</text>
<rect class="bar" x="822" y="1168" width="88" height="12"/>
<text class="quiet" x="918" y="1174" dy=".35em" text-anchor="start">1.6 standard errors</text>
<text class="words" x="112" y="1194" dy=".35em" text-anchor="start">Meridian 780 on Flintstone</text>
<text class="words" x="504" y="1194" dy=".35em" text-anchor="start">1.27× faster than the other scores predict</text>
<rect class="bar" x="822" y="1188" width="86.5" height="12"/>
<text class="quiet" x="916.5" y="1194" dy=".35em" text-anchor="start">1.6 standard errors</text>
<text class="heading" x="32" y="1230" dy=".35em" text-anchor="start">‡ Scores set aside</text>
<text class="quiet" x="32" y="1251" dy=".35em" text-anchor="start">They have no say in the fit. Each one&#39;s reason is in parentheses.</text>
<text class="words" x="112" y="1276" dy=".35em" text-anchor="start">Juniper AT on Flintstone is 4.23× faster than the scores in use predict (sifted)</text>
</svg>
