svg {
  display: block;
  width: 100%;
  height: 100%;
  min-height: 0;
  overflow: visible;
  outline: none;
  user-select: none;
  -webkit-user-select: none;
  touch-action: pinch-zoom;
  -webkit-tap-highlight-color: transparent;
  animation: appear 0.3s;
}

/* Once there's a cursor, it shows where the focus is. */
svg:focus-visible:not([aria-activedescendant]) { outline: 2px solid var(--select); border-radius: 1rem; }

.drawing { pointer-events: none; }

@media (max-width: 860px) {
  svg { height: auto; max-height: max(15rem, 100dvh - 21rem); }

  /* A tall board makes room for Combine's longest note and the keypad. */
  .reported { max-height: max(14rem, 100dvh - 25rem); }

  /* A lesson's board leaves room for the header, the longest hint and the keypad. */
  .small { max-height: clamp(14rem, 100dvh - 34.5rem, 26rem); }
}

@keyframes appear { from { opacity: 0; } }
