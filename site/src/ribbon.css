.ribbon { display: grid; justify-items: center; line-height: 1; text-align: center }
.numeral { display: flex; align-items: center; gap: 0.2em; font-size: min(0.9rem, 3.5vw); white-space: nowrap }
.numeral :global(svg) { width: 1.2em; height: 1.2em }
small { color: inherit; font-size: min(0.7rem, 3.2vw); line-height: 1; white-space: normal }
