.tabby { fill: none; stroke: var(--ink); stroke-width: 0.9; --fur: #e08f3c; --stripe: #a4521b }

.shadow { fill: var(--ink); stroke: none; opacity: 0.18 }
.fur { fill: var(--fur) }
.stripes { stroke: var(--stripe); stroke-width: 2 }
.limb-edge { stroke-width: 6.4 }
.limb { stroke: var(--fur); stroke-width: 4.7 }
.rings { stroke: var(--stripe); stroke-width: 4.7; stroke-dasharray: 1.6 3.4; stroke-linecap: butt }
.muzzle { fill: var(--chalk); stroke: none }
.pink { fill: #d9737a; stroke-width: 0.4 }
.eye { fill: #cbdc72; stroke-width: 0.7 }
.pupils { stroke-width: 1.5 }
.whiskers { stroke-width: 0.5 }

.leg { animation: stride 420ms ease-in-out infinite alternate }
.offbeat { animation-direction: alternate-reverse }
.tail { animation: stride 1100ms ease-in-out infinite alternate }

.head { transition: translate 200ms, rotate 200ms }
.drinking .head { translate: -7px 14px; rotate: 12deg; animation: lap 210ms ease-in-out infinite alternate }
.drinking .leg { animation: none }

.saucer { stroke: var(--ink); stroke-width: 0.8; stroke-linecap: round; stroke-linejoin: round }
.dish, .foot { fill: var(--lapis) }
.rim { fill: var(--vermilion) }
.milk { fill: #fffdf7; stroke-width: 0.5 }
.beading { fill: none; stroke: var(--chalk); stroke-width: 1.5; stroke-dasharray: 0 3.2 }
.ripple { fill: none; stroke: var(--water); stroke-width: 0.6 }

.print { fill: #2b2540; fill-opacity: 0.62 }

@keyframes lap { to { transform: translateY(1.5px) } }
@keyframes stride { from { rotate: -16deg } to { rotate: 16deg } }
