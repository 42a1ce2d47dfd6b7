.pen {
  fill: none;
  stroke: currentColor;
  stroke-width: 4.2;
  stroke-linecap: round;
  stroke-linejoin: round;
}

.word { transition: translate 0.45s cubic-bezier(0.3, 0, 0.2, 1) }
.underline { fill: url(#gold); stroke: var(--umber); stroke-width: 0.5 }

.initial { stroke: var(--ink); stroke-width: 0.9 }
.frame { fill: var(--vermilion) }
.beads { fill: none; stroke: var(--chalk); stroke-width: 1.6; stroke-dasharray: 0 4.1875 }
.field { fill: var(--lapis) }
.filigree { fill: none; stroke: #a9c1ee; stroke-width: 0.8 }
.letter { fill: var(--chalk); fill-rule: evenodd }
