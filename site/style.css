@import "stet/look";

@palette { color: #c98410; gray: warm; buttons: ink }

:root {
  --font-heading: "Iowan Old Style", "Palatino Linotype", Palatino, Charter, Georgia, serif;
  --font-figures: ui-rounded, "Avenir Next", "Segoe UI", system-ui, sans-serif;
  --radius: 0.7rem;

  --paper: light-dark(#f8f2e4, #191714);
  --ink: light-dark(#2c2721, #efe6d4);
  --tile: light-dark(#fffefa, #2e2923);
  --tile-given: light-dark(#ece3ce, #40392f);
  --tile-edge: light-dark(#d6c9ab, #665b49);
  --honey: #f2ae24;
  --alarm: light-dark(#cb2a22, #ff7a6e);
  --select: light-dark(#2c2721, #fff7e6);
}

/* Each number has one color, wherever it's drawn. None is red, which is kept for trouble. */
[data-number="0"] { --hue: light-dark(#2f66b8, #86b4f7); }
[data-number="1"] { --hue: light-dark(#0b7d6c, #5fd0ba); }
[data-number="2"] { --hue: light-dark(#a86200, #f2b452); }
[data-number="3"] { --hue: light-dark(#7447c4, #bd9ff7); }
[data-number="4"] { --hue: light-dark(#55780c, #b1d263); }
[data-number="5"] { --hue: light-dark(#b8348a, #f590cf); }

#board text {
  font-family: var(--font-figures);
  text-anchor: middle;
  dominant-baseline: central;
}

body { background: var(--paper); color: var(--ink); }

.page {
  display: grid;
  grid-template-rows: auto minmax(0, 1fr);
  gap: 1rem;
  max-width: 78rem;
  height: 100dvh;
  min-height: 38rem;
  margin: auto;
  padding: 1.25rem 2rem;
}

.masthead { display: flex; align-items: center; gap: 1rem; }
.masthead hgroup { flex: 1; }
.masthead h1 { font-size: 1.75rem; line-height: 1.15; }
hgroup p { color: var(--muted-foreground); }

main { display: grid; grid-template: minmax(0, 1fr) / minmax(0, 1fr) 24rem; gap: 2rem; }

.table { display: grid; grid-template: auto auto minmax(0, 1fr) / minmax(0, 1fr); gap: 0.6rem; }

aside {
  display: flex;
  flex-direction: column;
  gap: 1rem;
  margin: -0.25rem;
  padding: 0.25rem;
  overflow-y: auto;
}

h2.label {
  margin-bottom: 0.4rem;
  color: var(--muted-foreground);
  font: 600 0.72rem var(--font-sans);
  letter-spacing: 0.08em;
  text-transform: uppercase;
}

@media (prefers-reduced-motion: reduce) {
  * { animation: none !important; transition: none !important; }
}

@media (max-width: 860px) {
  .page { display: block; height: auto; min-height: 0; max-width: 36rem; padding: 0.4rem 0.6rem 0; }
  .masthead { flex-wrap: wrap; gap: 0.2rem; margin-bottom: 0.4rem; }
  .masthead h1 { font-size: 1.25rem; }
  hgroup p { display: none; }
  .masthead nav { order: 1; width: 100%; }
  main { display: flex; flex-direction: column; gap: 0.6rem; }
  .table { display: flex; flex-direction: column; gap: 0.4rem; }
  aside { display: contents; }
}
