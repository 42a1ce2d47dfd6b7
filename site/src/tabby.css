.tabby { fill: none; stroke: var(--ink); stroke-width: 0.9; --fur: #e08f3c; --stripe: #a4521b }

.shadow { fill: var(--ink); stroke: none; opacity: 0.18 }
.fur { fill: var(--fur) }
.stripes { stroke: var(--stripe); stroke-width: 2 }
.limb-edge { stroke-width: 6.4 }
.limb { stroke: var(--fur); stroke-width: 4.7 }
.rings { stroke: var(--stripe); stroke-width: 4.7; stroke-dasharray: 1.6 3.4; stroke-linecap: butt }
.muzzle { fill: var(--chalk); stroke: none }
.pink { fill: #d9737a; stroke-width: 0.4 }
.eye { fill: #cbdc72; stroke-width: 0.7 }
.pupils { stroke-width: 1.5 }
.whiskers { stroke-width: 0.5 }

.leg { animation: stride 420ms ease-in-out infinite alternate }
.offbeat { animation-direction: alternate-reverse }
.tail { animation: stride 1100ms ease-in-out infinite alternate }

.print { fill: #2b2540; fill-opacity: 0.62 }

@keyframes stride { from { rotate: -16deg } to { rotate: 16deg } }
