.coach { display: grid; gap: 0.6rem; outline: none; }
.coach:empty { margin-top: -0.6rem; }

.note {
  position: relative;
  --accent: var(--tile-edge);
  display: grid;
  gap: 0.5rem;
  padding: 0.9rem 1rem;
  border: 1px solid var(--accent);
  border-radius: 0.9rem;
  background: color-mix(in srgb, var(--accent) 9%, var(--tile));
  font-size: 0.97rem;
  line-height: 1.45;
}

h2 { margin: 0; font-size: 1.25rem; }
p { margin: 0; }

.trouble { --accent: var(--alarm); }
.trouble h2 { color: var(--alarm); }

.hint, .combination, .solved { --accent: var(--honey); }
.verdict { font-weight: 600; }
.primary { justify-self: start; }
footer { display: flex; align-items: center; gap: 0.6rem; }
footer button { flex: none; }
small { color: var(--muted-foreground); }
.close { position: absolute; top: 0.5rem; right: 0.5rem; }

@media (max-width: 860px) {
  /* This much of the window is behind the keypad. */
  .coach, .combination { scroll-margin-bottom: 9.5rem; }
  .note { gap: 0.3rem; padding: 0.6rem 0.75rem; font-size: 0.9rem; line-height: 1.35; }
  h2 { font-size: 1.1rem; }
  small { line-height: 1; }
  .close { top: 0.2rem; right: 0.2rem; }
}
