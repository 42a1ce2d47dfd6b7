@import "stet/look";

@palette { color: #d9a934; gray: warm }

:root {
  --font-sans: "Iowan Old Style", "Palatino Linotype", Palatino, Georgia, "Liberation Serif", serif;
  --font-heading: var(--font-sans);
  --font-size: 1.0625rem;
  --radius: 5px;

  /* These are the scribe's pigments. */
  --ink: #35200f;
  --vellum: #f3e6c4;
  --chalk: #fdf6e3;
  --lapis: #24479c;
  --water: #4f86c6;
  --vermilion: #bf3320;
  --verdigris: #27693f;
  --grass: #86ab57;
  --ochre: #dcae6b;
  --umber: #96520f;
  --rose: #e9b7a6;
  --violet: #7a2f86;
  --gold: #e9bd4c;
}

/* The leaf would move if the browser scrolled to keep something below the remark in its place. */
html { overflow-anchor: none }

/* So it would if a scrollbar came and went with the colophon. In one column the page nearly always
   scrolls, and there's no room to spare for a gutter. */
@media screen and (width > 54rem) {
  html { scrollbar-gutter: stable }
}

@media screen and (width <= 54rem) {
  html { overflow-y: scroll }
}

body {
  min-height: 100dvh;
  background: url(/oak.svg), radial-gradient(ellipse at 50% 35%, #553621, #24150c 85%) #24150c;
}

@media (prefers-reduced-motion: reduce) {
  * {
    animation: none !important;
    transition: none !important;
  }
}

/* A picture that has just been drawn. */
.wet { animation: wet 0.35s ease-out }

@keyframes wet { from { opacity: 0; scale: 0.5 } }

/* A word that names a picture is written in that picture's color. */
[data-names="vine"] { color: var(--verdigris) }
[data-names="tower"] { color: var(--vermilion) }
[data-names="pond"] { color: var(--lapis) }
[data-names="road"] { color: var(--umber) }
[data-names="island"] { color: var(--violet) }

/* An offcut of vellum that lies on the desk. */
.slip {
  padding: 0.8rem 0.9rem;
  border-radius: 3px 9px 4px 10px;
  color: var(--ink);
  background: url(/vellum.svg), var(--vellum);
  box-shadow: inset 0 0 22px #9a652b47, 0 3px 8px #0008;
  line-height: 1.3;
}

.slip h2 { margin: 0; color: var(--vermilion); font-size: 1.2rem }

/* A row of buttons on the desk. */
.actions { display: flex; flex-wrap: wrap; gap: 0.4rem }

.actions > button {
  flex: 1 1 auto;
  padding-inline: 0.45rem;
  border: 1px solid #e9bd4c55;
  color: var(--vellum);
  background: #1c0f0799;
  font-size: 0.9rem;
}

.actions > button:enabled:hover { border-color: var(--gold) }

@media print {
  body { min-height: 0; background: none }
}
