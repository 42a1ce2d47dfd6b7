.wash { fill: currentColor; opacity: 0.13 }
.tracing { fill: #f3e6c4d9; stroke: var(--umber); stroke-width: 0.8 }
.landing { fill: currentColor; fill-opacity: 0.07; stroke: currentColor; stroke-dasharray: 2 3 }
.cross { stroke: var(--vermilion); stroke-width: 3 }

.tag path { fill: #fbe692; stroke: var(--ink); stroke-width: 0.7 }
.tag text { fill: var(--ink); font-size: 11px; font-weight: bold; text-anchor: middle }
.bad path { fill: var(--vermilion) }
.bad text { fill: var(--chalk) }

@media print {
  .wash, .landing, .cursor { display: none }
}
