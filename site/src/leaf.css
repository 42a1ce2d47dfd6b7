.leaf {
  padding: 1.5% 3% 3% 4%;
  border-radius: 2px 10px 14px 2px;
  background: linear-gradient(90deg, #5c35124d, transparent 4%), url(/vellum.svg), var(--vellum);
  /* The hard shadows are the edges of the leaves beneath, and then the binding. */
  box-shadow: inset 0 0 45px #9a652b47, 2px 2px 0 #c9b382, 4px 4px 0 #e2d1a6, 6px 6px 0 #ab9464,
    3px 4px 0 7px #611c14, 6px 14px 36px 8px #000a;
  /* A high-contrast theme would blacken the vellum, and leave the dark pigments as they are. */
  forced-color-adjust: none;
}

h2 { display: flex; justify-content: center; margin: 0 0 0.5%; aspect-ratio: 21; min-height: 0; color: var(--vermilion) }
h2 :global(svg) { height: 100% }

.squares { position: relative; color: var(--ink) }
svg { display: block; width: 100%; overflow: visible; stroke-linecap: round; stroke-linejoin: round }

/* As a layer of its own, the drawing can change without the costly grain being painted again. */
.pictures { will-change: transform }

.rule { stroke: #8a5a2b24; stroke-width: 0.6 }
.rule.margin { stroke: #b5432c59; stroke-width: 0.7 }

@media print {
  .leaf { box-shadow: none }
}
