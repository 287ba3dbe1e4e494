.rules { width: min(36rem, 100vw - 1.5rem); max-width: none; background: var(--paper); line-height: 1.45; }

header { display: flex; align-items: center; justify-content: space-between; }
h2 { margin: 0; font-size: 1.5rem; }
h3 { margin: 0 0 0.3rem; }
ul { display: grid; gap: 0.4rem; padding-left: 1.1rem; }
.rules :global(dl) { display: grid; grid-template-columns: 1fr 1fr; column-gap: 2rem; }

.sample { display: flex; align-items: center; justify-content: center; gap: 0.25rem; }
.sample > * { display: grid; place-items: center; font: 700 1.6rem var(--font-figures); }

/* A square with three round corners, turned so that the sharp one points along the line. */
output {
  width: 2.9rem;
  height: 2.9rem;
  margin-right: 0.7rem;
  border-radius: 50% 0.15rem 50% 50%;
  background: var(--ink);
  color: var(--paper);
  rotate: 45deg;
}

output span { rotate: -45deg; }

.sample button {
  width: 3.5rem;
  height: 4rem;
  border-radius: 0;
  background: color-mix(in srgb, var(--hue) 20%, var(--tile));
  color: var(--hue);
  clip-path: polygon(50% 0, 100% 25%, 100% 75%, 50% 100%, 0 75%, 0 25%);
  cursor: pointer;
  touch-action: manipulation;
}

/* An outline would be clipped away. */
.sample button:focus-visible { background: var(--hue); color: var(--tile); }

.reading { color: var(--muted-foreground); text-align: center; }
