.clue { --body: var(--ink); --figure: var(--paper); cursor: pointer; }

.reach { fill: transparent; }
.body { fill: var(--body); stroke: var(--body); stroke-width: 4; stroke-linejoin: round; }
.orbit { fill: none; stroke: var(--body); stroke-width: 2.5; }
.clue > text { font-size: 38px; font-weight: 700; fill: var(--figure); }
