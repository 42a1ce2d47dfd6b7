.ground, .seal { fill: url(#gold); stroke: #6d430c; stroke-width: 0.7; animation: lay 0.7s ease-out }
.punches { fill: none; stroke: #94620f; stroke-width: 1.1; stroke-dasharray: 0 3 }
.glint { fill: #fffbe0; stroke: var(--gold); opacity: 0; animation: glint 1s ease-out }
text { fill: var(--ink); font-size: 8.5px; font-weight: bold; font-variant-numeric: lining-nums; text-anchor: middle }

@keyframes lay { from { opacity: 0; scale: 1.5; rotate: -14deg } }
@keyframes glint { 0% { scale: 0 } 45% { opacity: 1 } 100% { scale: 1.4; rotate: 90deg } }
