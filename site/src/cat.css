svg { position: absolute; inset: 0; width: 100%; overflow: visible; pointer-events: none; will-change: transform }

.cat { transition: translate 420ms linear }
.body { animation: land 300ms ease-out }
.west { transform: scaleX(-1) }
.leaping .body { opacity: 0; translate: 0 -60px; scale: 1.6; transition: all 500ms ease-out }

@keyframes land { from { opacity: 0; translate: 0 -40px; scale: 1.5 } }
