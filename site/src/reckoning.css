.purse { display: flex; align-items: center; gap: 0.7rem }

.total {
  display: grid;
  flex: none;
  place-items: center;
  width: 3.7rem;
  height: 3.7rem;
  border-radius: 50%;
  outline: 2px dotted #94620f;
  outline-offset: -6px;
  background: linear-gradient(135deg, #c8901f, #fbe692 30%, #e3b038 55%, #f5d56e 80%, #b57c16);
  box-shadow: 0 0 0 1px #6d430c, 0 2px 4px #0005;
  font-size: 1.8rem;
  font-variant-numeric: lining-nums;
}

p { margin: 0 }
.rank { font-style: italic }
.goal { font-size: 0.95rem }

progress { width: 100%; height: 0.55rem; margin: 0.7rem 0 0.3rem; appearance: none; border: 1px solid var(--umber); background: none }
progress::-webkit-progress-bar { background: none }
progress::-webkit-progress-value { background: #d9a42c }
progress::-moz-progress-bar { background: #d9a42c }

.charter { display: flex; align-items: center; gap: 0.5rem; margin-top: 0.6rem; padding-top: 0.5rem; border-top: 1px solid #8a5a2b44; font-size: 0.95rem }
.charter :global(svg) { width: 2.2rem }

.ledger { display: flex; flex-wrap: wrap; gap: 0.25rem; margin: 0.7rem 0 0; padding: 0; list-style: none }
li { margin: 0; padding: 0 0.4rem; border: 1px solid #8a5a2b44; border-radius: 3px; font-size: 0.95rem }
.giving { border-color: #b57c16; background: #fbe692 }
b { color: var(--ink) }
li svg { display: inline; height: 0.95em; margin-inline: -0.15rem 0.1rem; vertical-align: -0.1em; stroke-linejoin: round }
li:has(svg) { border-color: var(--violet); box-shadow: inset 0 0 0 1px var(--violet) }
