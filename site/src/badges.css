.clue { --body: var(--ink); --figure: var(--paper); cursor: pointer; }
.done { --body: var(--tile-given); --figure: var(--muted-foreground); }
[aria-selected="true"] { --body: var(--tile); --figure: var(--ink); }
.lit { --body: var(--honey); --figure: #2c2721; }
.clue[aria-invalid="true"] { --body: var(--alarm); --figure: var(--paper); }

.reach { fill: transparent; }
.cited .reach, .blamed .reach { stroke: var(--muted-foreground); stroke-width: 2; stroke-dasharray: 5 6; }
.blamed .reach { stroke: var(--alarm); }
[aria-selected="true"] :is(.body, .orbit) { stroke: var(--select); }

.body {
  fill: var(--body);
  stroke: var(--body);
  stroke-width: 4;
  stroke-linejoin: round;
  transition: fill 0.2s, stroke 0.2s;
}

.orbit { fill: none; stroke: var(--body); stroke-width: 2.5; }
.clue > text { font-size: 36px; font-weight: 700; fill: var(--figure); }

.pip { fill: none; stroke: var(--figure); stroke-width: 1.3; opacity: 0.7; }
.pip.kept { fill: var(--figure); opacity: 1; }

.letter circle { fill: var(--ink); }
.letter text { font-size: 20px; font-weight: 700; fill: var(--paper); }
