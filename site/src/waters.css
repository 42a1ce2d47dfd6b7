.bank { fill: none; stroke: var(--ink); stroke-width: 3 }
.water { fill: var(--water); stroke: #bcd8ee; stroke-width: 1.5 }

.life { fill: none; stroke: var(--ink); stroke-width: 0.7 }
.ripple { stroke: #dcebf7; stroke-width: 0.9 }
.spray { stroke: var(--chalk); stroke-width: 1.3 }
.white { fill: var(--chalk) }
.red { fill: var(--vermilion) }
.orange { fill: #ee8a3c }
.green { fill: var(--grass) }
.blue { fill: var(--water) }
.wood { fill: #b07a42 }
.sand { fill: #f0d9a0 }
.meadow { fill: var(--grass); stroke: none }
.heather { fill: #a659ad }
