/* The leaf is as large as the window's height allows, with the paints to one side of it and the
   reckoning to the other. */
.desk {
  --book-width: max(32rem, (100dvh - 5.3rem) / 1.1);
  display: grid;
  grid-template:
    "title book reckoning" auto
    "paints book reckoning" 1fr
    / 16rem minmax(0, var(--book-width)) 16rem;
  place-content: start center;
  align-items: start;
  gap: 1rem 2.25rem;
  padding: 1.25rem 1.5rem;
  color: var(--vellum);
  background: none;
}

.title { grid-area: title }
.book { grid-area: book }
.reckoning { grid-area: reckoning; display: grid; gap: 1.1rem }
.paints { grid-area: paints; display: grid; gap: 0.9rem }

/* Where the whole leaf is in sight, it stays put as the reckoning scrolls by. */
@media screen and (width > 76rem) and (height > 44rem) {
  .book { position: sticky; top: 1.25rem }
}

.remark { min-height: 3.9em; margin: 0; color: var(--chalk); line-height: 1.3 }
.remark::before { content: "¶ " / ""; color: var(--gold) }

/* The tabs are ribbons, which stick out from the top of the book. */
.book :global([role="tablist"]) { justify-content: center; gap: min(0.3rem, 0.6vw); margin: -0.5rem 0 3px; border: 0; box-shadow: none }
.book :global([role="tabpanel"]) { margin: 0; padding: 0 }

.book :global([role="tab"]) {
  /* A new rank mustn't change the height, or the leaf would move in the middle of a drag. */
  flex: 1 1 0;
  justify-content: center;
  min-width: 0;
  max-width: 7.2rem;
  height: 2.7rem;
  min-height: 0;
  margin: 0;
  padding: 0;
  border: 0;
  border-radius: 6px 6px 0 0;
  color: var(--vellum);
  background: #611c14;
  box-shadow: none;
  font-size: 0.9rem;
}

.book :global([role="tab"][aria-selected="true"]) { color: var(--ink); background: var(--gold) }

/* A notice is no wider than the column beside the leaf. */
.desk :global(.toasts) { --toasts-inset: auto 1.5rem 1rem auto; width: 16rem }
.desk :global(.toast) { gap: 0.3rem; font-size: 0.9rem; line-height: 1.2 }

h1 { margin: 0; color: var(--gold) }
h1 :global(svg) { display: block; height: 2.9rem }
.title p { margin: 0.5rem 0 0; font-style: italic; line-height: 1.3 }

@media (max-width: 76rem) {
  .desk {
    grid-template:
      "title book" auto
      "paints book" auto
      "reckoning book" 1fr
      / 16rem minmax(0, var(--book-width));
  }
}

@media (max-width: 54rem) {
  .desk {
    grid-template: "title" "book" "paints" "reckoning" / minmax(0, 40rem);
    padding: 0.75rem 0.75rem 2rem 0.5rem;
  }

  .title p { display: none }
  .remark { min-height: 2.6em }
  h1 { display: flex; justify-content: center; gap: 0.3rem }
  h1 :global(svg) { height: 2rem }
}

@media print {
  .desk { display: block; min-height: 0 !important; padding: 1rem }
  .title, .paints, .reckoning, .book :global([role="tablist"]) { display: none }
  .book { max-width: calc((100vh - 2rem) / 1.1); margin-inline: auto; print-color-adjust: exact }
}
