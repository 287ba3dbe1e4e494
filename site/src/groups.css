header { display: flex; align-items: center; justify-content: space-between; margin-bottom: 0.4rem; }
header h2.label { margin: 0; }

ul { display: flex; flex-wrap: wrap; gap: 0.4rem; margin: 0; padding: 0; list-style: none; }
ul:empty { display: none; }

.chip {
  display: flex;
  border: 1px solid color-mix(in srgb, var(--hue) 45%, var(--tile));
  border-radius: 2rem;
  background: var(--tile);
}

.chip.drawn { background: color-mix(in srgb, var(--hue) 16%, var(--tile)); }
.chip.kept { opacity: 0.6; }
.chip.broken { --hue: var(--alarm); color: var(--alarm); }

.chip button {
  display: flex;
  align-items: center;
  gap: 0.3rem;
  width: auto;
  height: 2rem;
  padding: 0 0.5rem;
  border-radius: 2rem;
  cursor: pointer;
}

.chip button + button { padding-left: 0.1rem; color: var(--muted-foreground); }

b {
  width: 1.3rem;
  border-radius: 50%;
  background: var(--hue);
  color: var(--tile);
  font: 700 0.8rem / 1.3rem var(--font-figures);
  text-align: center;
}
