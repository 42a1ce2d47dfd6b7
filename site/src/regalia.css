.crown { stroke: var(--ink); stroke-width: 0.6 }
.velvet { fill: var(--violet); stroke: var(--chalk) }
.metal { fill: #f7d354 }
.ruby { fill: var(--vermilion); stroke-width: 0.4 }
.sapphires { stroke: var(--lapis); stroke-width: 2.6 }

.lands { fill: var(--violet); opacity: 0.14 }
.frontier { fill: none; stroke: var(--violet); stroke-width: 1.5 }
.hem { fill: none; stroke: var(--chalk); stroke-width: 2.4 }
.cloth { fill: var(--violet); stroke: #4a1853; stroke-width: 1 }

.deed { flex: none; fill: none; stroke: currentColor; stroke-linejoin: round }
.deed:not(.held) { stroke-dasharray: 2.5 2; opacity: 0.75 }
.held { stroke: var(--ink) }
.held .sheet { fill: var(--chalk) }
.wax { fill: var(--vermilion); stroke-width: 0.7 }
