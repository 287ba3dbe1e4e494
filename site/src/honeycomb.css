svg {
  display: block;
  width: 100%;
  height: 100%;
  min-height: 0;
  overflow: visible;
  user-select: none;
  -webkit-tap-highlight-color: transparent;
}

text {
  font-family: var(--font-figures);
  text-anchor: middle;
  dominant-baseline: central;
}

.tile path {
  fill: var(--tile);
  stroke: var(--tile-edge);
  stroke-width: 1.5;
}

.tile.given path { fill: var(--tile-given); }

.digit { font-size: 50px; font-weight: 700; fill: var(--ink); }

.clue .body { fill: var(--ink); stroke: var(--ink); stroke-width: 4; stroke-linejoin: round; }
.clue .orbit { fill: none; stroke: var(--ink); stroke-width: 2.5; }
.clue text { font-size: 38px; font-weight: 700; fill: var(--paper); }
