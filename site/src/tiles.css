.tile {
  fill: var(--tile);
  stroke: var(--tile-edge);
  stroke-width: 1.5;
  cursor: pointer;
  transition: fill 0.15s;
}

.tile:hover { stroke: var(--select); }
.tile[data-number] { fill: color-mix(in srgb, var(--hue) 13%, var(--tile)); }
.tile.given { fill: var(--tile-given); }

/* A wave of color runs across a finished board. */
.tile.solved { fill: color-mix(in srgb, var(--hue) 30%, var(--tile)); animation: flood 0.9s backwards; }

@keyframes flood {
  from { fill: color-mix(in srgb, var(--hue) 13%, var(--tile)); }
  35% { fill: var(--honey); }
}

.outline { fill: none; }
.target { stroke: var(--honey); stroke-width: 9; }
.blocking { stroke: var(--alarm); stroke-width: 5; fill: var(--alarm); fill-opacity: 0.08; }
.selected { stroke: var(--select); stroke-width: 5; }
.cursor { stroke: var(--select); stroke-width: 2; stroke-dasharray: 5 5; }
