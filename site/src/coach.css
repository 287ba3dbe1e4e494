.coach { display: grid; gap: 0.6rem; outline: none; }

.note {
  position: relative;
  --accent: var(--tile-edge);
  display: grid;
  gap: 0.5rem;
  padding: 0.9rem 1rem;
  border: 1px solid var(--accent);
  border-radius: 0.9rem;
  background: color-mix(in srgb, var(--accent) 9%, var(--tile));
  font-size: 0.97rem;
  line-height: 1.45;
}

h2 { margin: 0; font-size: 1.25rem; }
p { margin: 0; }

.trouble { --accent: var(--alarm); }
.trouble h2 { color: var(--alarm); }

.hint, .solved { --accent: var(--honey); }
.verdict { font-weight: 600; }
.primary { justify-self: start; }
.close { position: absolute; top: 0.5rem; right: 0.5rem; }
