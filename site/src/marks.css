.digit { font-size: 48px; font-weight: 600; fill: var(--hue); animation: write 0.18s; }
.digit.given { font-weight: 700; fill: var(--ink); }
.pencil { font-size: 24px; font-weight: 600; fill: var(--hue); }

.cross circle { fill: var(--tile); stroke: var(--alarm); stroke-width: 2; }
.cross text { font-size: 21px; font-weight: 600; fill: var(--ink); }
.cross path { stroke: var(--alarm); stroke-width: 2; opacity: 0.8; }

@keyframes write { from { scale: 0.6; opacity: 0; } }
