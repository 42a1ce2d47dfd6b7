.tools { display: grid; grid-template-columns: repeat(2, 1fr); gap: 0.6rem }

.tools button {
  display: grid;
  justify-items: center;
  align-content: start;
  gap: 0;
  height: auto;
  padding: 0.4rem 0 0.3rem;
  border-radius: 3px 8px 4px 9px;
  color: var(--ink);
  background: url(/vellum.svg), #cdb98c;
  box-shadow: inset 0 0 14px #7d4d1b66, 0 2px 5px #0008;
  text-align: center;
  white-space: nowrap;
  transition: rotate 0.15s, background-color 0.15s;
}

.tools button:hover { background-color: var(--vellum) }

.tools button[aria-pressed="true"] {
  background-color: var(--chalk);
  box-shadow: 0 0 0 3px var(--gold), 0 0 20px 2px #e9bd4c77;
  font-weight: bold;
  rotate: -2deg;
}

svg { width: min(2.9rem, 85%); stroke-linecap: round; stroke-linejoin: round }

.knife { stroke: var(--ink); stroke-width: 0.9 }
.blade { fill: #dde2e6 }
.haft { fill: var(--umber) }

@media (max-height: 46rem), (max-width: 76rem) {
  .tools { grid-template-columns: repeat(3, minmax(0, 1fr)) }
  .tools button { font-size: 0.9rem }
}

@media (max-width: 54rem) {
  .tools { grid-template-columns: repeat(4, minmax(0, 1fr)); gap: 0.3rem }
  .tools svg { width: 2.1rem }
  .tools button { font-size: 0.75rem; line-height: 1.05; white-space: normal }
  .actions { order: 1 }
}
