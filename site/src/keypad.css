.keypad { display: grid; gap: 0.6rem; }
.keypad > div { display: grid; grid-auto-flow: column; grid-auto-columns: minmax(0, 1fr); }
button { display: flex; align-items: center; justify-content: center; cursor: pointer; }

.tools { padding: 0.25rem; border-radius: 0.9rem; background: var(--tile-given); }
.tools button { gap: 0.4rem; height: 2.25rem; border-radius: 0.7rem; font-weight: 600; }
.tools [aria-pressed="true"] { background: var(--tile); box-shadow: 0 1px 3px #0003; }

.numbers { gap: 0.4rem; }

.numbers button {
  height: 3.5rem;
  border: 1px solid var(--tile-edge);
  border-radius: 0.8rem;
  background: var(--tile);
  color: var(--hue);
  font: 700 1.8rem var(--font-figures);
  touch-action: manipulation;
}

.numbers button:hover { background: color-mix(in srgb, var(--hue) 14%, var(--tile)); }
.numbers [data-number]:disabled { opacity: 0.55; cursor: default; }

/* The keys look like the marks that they make. */
[data-tool="pencil"] span { font-size: 1.05rem; font-weight: 500; }

[data-tool="group"] span {
  width: 2rem;
  border-radius: 50%;
  background: var(--hue);
  color: var(--tile);
  font-size: 1.15rem;
  line-height: 2rem;
  text-align: center;
}

.edits button {
  flex-direction: column;
  gap: 0.2rem;
  height: auto;
  padding: 0.35rem 0;
  font-size: 0.78rem;
  white-space: nowrap;
}

/* On a narrow screen the keypad stays under the thumb, while the notes scroll behind it. */
@media (max-width: 860px) {
  .keypad {
    position: sticky;
    bottom: 0;
    z-index: 1;
    order: 1;
    gap: 0.3rem;
    margin: auto -0.6rem 0;
    padding: 0.4rem 0.6rem 0.1rem;
    border-top: 1px solid var(--tile-edge);
    background: var(--paper);
  }

  .tools button { height: 1.9rem; }
  .numbers button { height: 2.8rem; font-size: 1.5rem; }
  .edits button { padding: 0.2rem 0; font-size: 0.72rem; }
}

/* A phone on its side has no height to spare for that. */
@media (max-height: 500px) {
  .keypad { position: static; order: 0; }
}
