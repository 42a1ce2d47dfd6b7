.road { fill: none; stroke-linecap: butt }
.verge { stroke: #b3c47e; stroke-width: 17 }
.curb { stroke: var(--ink); stroke-width: 11.4 }
.paving { stroke: var(--ochre); stroke-width: 10 }
.slime { stroke: var(--chalk); stroke-width: 1.3; stroke-dasharray: 3 2.5 0.1 2.5; stroke-linecap: round }
.planks { fill: #b07a42; stroke: var(--ink); stroke-width: 0.6 }

.snail { stroke: var(--ink); stroke-width: 0.7; animation: creep 9s ease-out }
.breed-0 .whorl { fill: var(--lapis) }
.breed-1 .whorl { fill: var(--vermilion) }
.breed-2 .whorl { fill: var(--violet) }
.foot { fill: #e6e2cb }
.horns { fill: none }
.eyes { stroke-width: 2 }
.spiral { fill: none; stroke: var(--chalk); stroke-width: 0.9 }
.helm { fill: var(--vermilion); stroke-width: 0.5 }

@keyframes creep { from { translate: -7px 0 } }
