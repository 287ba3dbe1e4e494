@import "stet/look";

@palette { color: #c98410; gray: warm; buttons: ink }

:root {
  --font-heading: "Iowan Old Style", "Palatino Linotype", Palatino, Charter, Georgia, serif;
  --font-figures: ui-rounded, "Avenir Next", "Segoe UI", system-ui, sans-serif;
  --radius: 0.7rem;

  --paper: light-dark(#f8f2e4, #191714);
  --ink: light-dark(#2c2721, #efe6d4);
  --tile: light-dark(#fffefa, #292520);
  --tile-given: light-dark(#ece3ce, #3a342b);
  --tile-edge: light-dark(#d6c9ab, #4a4236);
}

body { background: var(--paper); color: var(--ink); }

.page {
  display: grid;
  grid-template-rows: auto minmax(0, 1fr);
  gap: 1rem;
  max-width: 78rem;
  height: 100dvh;
  min-height: 38rem;
  margin: auto;
  padding: 1.25rem 2rem;
}

.masthead { display: flex; align-items: center; gap: 1rem; }
.masthead hgroup { flex: 1; }
.masthead h1 { font-size: 1.75rem; line-height: 1.15; }
.masthead p { color: var(--muted-foreground); }

main { display: grid; grid-template: minmax(0, 1fr) / minmax(0, 1fr) 24rem; gap: 2rem; }

.table { display: grid; grid-template: auto minmax(0, 1fr) / minmax(0, 1fr); gap: 0.5rem; }

@media (max-width: 860px) {
  .page { display: block; height: auto; max-width: 36rem; padding: 0.6rem 0.6rem 2rem; }
  .masthead { flex-wrap: wrap; gap: 0.5rem; margin-bottom: 0.5rem; }
  .masthead h1 { font-size: 1.25rem; }
  .masthead p { display: none; }
  .masthead nav { order: 1; width: 100%; }
  main { grid-template: auto / minmax(0, 1fr); gap: 0.5rem; }
}
