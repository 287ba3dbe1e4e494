.caption {
  max-width: 40rem;
  margin: 0 auto;
  font: 1.08rem / 1.35 var(--font-heading);
  text-align: center;
  text-wrap: balance;
}

details { margin: 0; padding: 0; border: 0; border-top: 1px solid var(--tile-edge); border-radius: 0; }
summary { padding: 0.45rem 0; font-weight: 600; }
details p { margin: 0 0 0.6rem; color: var(--muted-foreground); }

small {
  margin: 0 auto 0 0.5rem;
  padding: 0.05rem 0.5rem;
  border-radius: 1rem;
  background: var(--honey);
  color: #2c2721;
}

@media (max-width: 860px) {
  .caption { font-size: 0.95rem; line-height: 1.25; }
}
