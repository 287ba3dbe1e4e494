.band { fill: none; stroke-width: 66; stroke-linecap: round; animation: paint 0.2s; }

.watching { stroke: var(--honey); stroke-opacity: 0.09; }
.chosen { stroke: var(--honey); stroke-opacity: 0.32; }
.hinted { stroke: var(--honey); stroke-opacity: 0.24; }
.hinted ~ .chosen { stroke: var(--ink); stroke-opacity: 0.1; }
.alarm { stroke: var(--alarm); stroke-opacity: 0.13; }

@keyframes paint { from { stroke-opacity: 0; } }
