.tint-0 { --petal: var(--vermilion); --painted: var(--lapis) }
.tint-1 { --petal: var(--water); --painted: var(--vermilion) }
.tint-2 { --petal: #df8291; --painted: var(--lapis) }

.stem { fill: none; stroke: var(--ink); stroke-width: 2.8; stroke-linecap: butt }
.sap { fill: none; stroke: var(--grass); stroke-width: 1.5 }
.ivy, .petal, .heart { stroke: var(--ink); stroke-width: 0.6 }
.ivy { fill: #3c8a50 }
.ivy.painted { fill: var(--painted) }
.vein { fill: none; stroke: var(--chalk); stroke-width: 0.45; opacity: 0.8 }
.petal { fill: var(--petal) }
.heart { fill: var(--chalk) }
