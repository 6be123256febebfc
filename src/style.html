<style>
svg { font-family: Helvetica, Arial, "Liberation Sans", sans-serif; font-size: 12px }
text { fill: #2b2a28 }
polyline { fill: none }
.paper { fill: #fdfbf6 }
.title { font-size: 26px; font-weight: bold }
.subtitle { font-size: 15px; fill: #9c4a06 }
.quiet { fill: #6f6a60 }
.grid { stroke: #e9e4d8 }
.baseline { stroke: #a9a293 }
.stairs { stroke: #f3b877; stroke-width: 3.5; stroke-linejoin: round }
.trend { stroke: #d9730d; stroke-width: 1.2; stroke-dasharray: 6 5; opacity: .6 }
.whisker { stroke-width: 1.3; opacity: .8 }
.also_ran .whisker { stroke: #39688f }
.also_ran .dot { fill: #39688f; stroke: #fdfbf6 }
.record .whisker, .doubtful_record .whisker { stroke: #7a3a05 }
.record .dot { fill: #d9730d; stroke: #7a3a05 }
.doubtful_record .dot { fill: #fdfbf6; stroke: #d9730d; stroke-width: 2 }
.reference { fill: none; stroke: #2b2a28; stroke-width: 1.4 }
.name { font-size: 11px; fill: #2c4a63; stroke: #fdfbf6; stroke-width: 3; stroke-linejoin: round; paint-order: stroke }
.holder { font-size: 12px; font-weight: bold; fill: #7a3a05 }
.leader { stroke: #8c8678; stroke-width: .7 }
.heading { font-size: 16px; font-weight: bold }
.band { fill: #f2eee3 }
.unlinked .dot { fill: #6f6a60 }
.bar { fill: #b9b2a2 }
.suspect { fill: #b3261e }
</style>
