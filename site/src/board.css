.board {
  position: absolute;
  inset: 0;
  display: grid;
  grid-template: repeat(15, 1fr) / repeat(14, 1fr);
  user-select: none;
}

svg {
  position: absolute;
  inset: 0;
  width: 100%;
  overflow: visible;
  stroke-linecap: round;
  stroke-linejoin: round;
  pointer-events: none;
  will-change: transform;
}

button { all: unset; cursor: pointer; touch-action: manipulation }
button:focus-visible { outline: 2px solid var(--lapis); border-radius: 3px }
