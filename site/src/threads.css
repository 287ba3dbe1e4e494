.thread, .bead { animation: appear 0.25s; transition: opacity 0.15s; }
.faded { opacity: 0.2; }
.faded.legible { opacity: 0.4; }
.broken[data-number] { --hue: var(--alarm); }

path { fill: none; stroke: var(--hue); stroke-linecap: round; }
.glow { stroke-width: 15; stroke-opacity: 0.14; }
.line { stroke-width: 4; }
.dashed .line { stroke-width: 5; }

.bead circle { fill: var(--hue); stroke: var(--tile); stroke-width: 1.5; }
.bead text { font-size: 20px; font-weight: 700; fill: var(--tile); }

@keyframes appear { from { opacity: 0; } }
