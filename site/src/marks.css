.digit { font-size: 48px; font-weight: 600; fill: var(--hue); animation: write 0.18s; }
.digit.given { font-weight: 700; fill: var(--ink); }
.pencil { font-size: 24px; font-weight: 600; fill: var(--hue); }

.cross { color: var(--muted-foreground); }
.cross.trouble { color: var(--alarm); }
.cross circle { fill: var(--tile); stroke: currentColor; stroke-width: 1.5; }
.cross path { stroke: currentColor; stroke-width: 2; }
.cross text { font-size: 21px; font-weight: 600; fill: var(--ink); }

@keyframes write { from { scale: 0.6; opacity: 0; } }
