.crown { stroke: var(--ink); stroke-width: 0.9 }
.velvet { fill: var(--violet) }
.metal { fill: #f7d354 }
.ruby { fill: var(--vermilion); stroke-width: 0.4 }
.sapphires { stroke: var(--lapis); stroke-width: 2.6 }
