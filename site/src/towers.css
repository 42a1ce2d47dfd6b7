.tower { stroke: var(--ink); stroke-width: 0.7; --roof: var(--vermilion); --pennant: var(--lapis) }
.fashion-1, .fashion-3 { --roof: var(--lapis); --pennant: var(--vermilion) }
.fashion-2 { --roof: #3c8a6c; --pennant: var(--vermilion) }

.shaft { fill: var(--rose); stroke: none }
.shade { fill: #d3917f; stroke: none }
.wall { fill: #dca390 }
.mortar { fill: none; stroke: #9d5a48; stroke-width: 0.5 }
.parapet { fill: var(--chalk) }
.window { fill: #27305c }
.door { fill: var(--umber) }
.turf { fill: var(--grass) }
.roof { fill: var(--roof) }
.pennant { fill: var(--pennant); stroke-width: 0.5 }
.gleam { stroke: var(--chalk); opacity: 0.7 }
.creeper { fill: none; stroke: var(--verdigris); stroke-width: 1.8 }
