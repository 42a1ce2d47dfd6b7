div { display: contents }

.colophon { outline: 3px double var(--vermilion); outline-offset: -7px; padding: 0.9rem 1.1rem; text-align: center }
h2 :global(svg) { display: block; height: 2rem; margin-inline: auto }
p { margin: 0.2rem 0 0; font-size: 0.95rem; font-style: italic }
