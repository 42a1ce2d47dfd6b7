.unsaved, .flag { z-index: 1; border: 1px solid var(--chalk); color: var(--chalk); background: #8f1f10 }
p { margin: 0 }
p :global(svg) { margin-inline-end: 0.3em; vertical-align: -0.15em }

/* It lies over the title, so that it moves nothing, and stays in sight beside the leaf. */
.unsaved {
  position: sticky;
  top: 0.5rem;
  grid-area: 1 / 1 / -1 / 2;
  display: grid;
  place-items: center;
  min-height: 7rem;
  margin: -0.75rem -0.25rem 0;
  padding: 0.7rem 0.8rem;
  border-radius: var(--radius);
  box-shadow: 0 3px 10px #000a;
  line-height: 1.3;
}

.flag { display: none }

/* In one column the squares would scroll under it. So it stays at the top, and only a flag stays in
   sight, which is narrower than the leaf's binding. */
@media screen and (width <= 54rem) {
  .unsaved {
    position: absolute;
    inset: 0 0 auto;
    min-height: 3.1rem;
    margin: 0;
    padding: 0 0.5rem;
    border-radius: 0;
    font-size: clamp(0.75rem, 2.6vw, 1rem);
    line-height: 1.2;
  }

  .flag {
    position: fixed;
    top: 40%;
    left: 0;
    display: block;
    width: min(0.5rem + 3vw, 1.5rem);
    padding-inline: 0.5rem;
    border-radius: 0 var(--radius) var(--radius) 0;
    font-size: 0.85rem;
    font-weight: bold;
    line-height: min(0.4rem + 3vw, 1.4rem);
    writing-mode: vertical-rl;
    pointer-events: none;
  }
}

@media print {
  .unsaved { display: none }
}
