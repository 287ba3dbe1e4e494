.digit { font-size: 48px; font-weight: 600; fill: var(--hue); animation: write 0.18s; }
.digit.given { font-weight: 700; fill: var(--ink); }
.pencil { font-size: 23px; font-weight: 500; fill: var(--hue); }

@keyframes write { from { scale: 0.6; opacity: 0; } }
