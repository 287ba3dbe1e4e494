nav { display: flex; align-items: center; gap: 0.25rem; }

a {
  display: flex;
  align-items: center;
  justify-content: center;
  gap: 0.3rem;
  color: var(--muted-foreground);
  font-weight: 600;
  text-decoration: none;
  border-radius: 2rem;
}

a:hover { color: var(--ink); }

.grades { padding: 0.25rem; border-radius: 2rem; background: var(--tile-given); }
.grades a { flex: auto; padding: 0.4rem 0.9rem; }
.grades a[aria-current] { background: var(--ink); color: var(--paper); }

.seeds { justify-content: center; }
.seeds a { min-width: 2.25rem; height: 2.25rem; padding: 0 0.6rem; }
.seeds a[aria-current] { color: var(--ink); box-shadow: inset 0 0 0 2px var(--ink); }
.seeds .solved { background: var(--honey); color: #2c2721; }
.seeds input { width: 5.5rem; border-radius: 2rem; text-align: center; background: none; }

@media (max-width: 480px) {
  nav { gap: 0.1rem; }
  .grades a { padding-inline: 0.3rem; }
  .seeds a { min-width: 2rem; height: 2rem; padding: 0 0.45rem; }
  .seeds input { width: 4.6rem; padding-inline: 0.2rem; }
}
