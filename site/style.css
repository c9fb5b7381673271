@import "stet/look";

@palette { color: #2f7436; gray: warm }

:root {
  --font-heading: "Iowan Old Style", "Palatino Linotype", Georgia, serif;
  --radius: 0.6rem;
  --paper: #f7f0dd;
  --sheet: #fffcf3;
  --rule: #e3d8bb;
  --lawn: #2a6a31;
  --frost: #2d6796;
  --alarm: #b3362a;
}

html, body, .company { background: var(--paper); }

.in-spring { --season: #6fb844; }
.in-summer { --season: #e9b31f; }
.in-autumn { --season: #d06f2c; }
.in-winter { --season: #5c9fd0; }

.company { max-width: 118rem; margin: 0 auto; padding: 0 1rem 1rem; }

.portrait { width: 2.6rem; flex: none; }

/* Companions are drawn nose to nose. */
.huddle { display: flex; }
.huddle .portrait + .portrait { transform: scaleX(-1); }

.price { font-weight: 400; opacity: 0.8; }

/* The canvas is as large as the window's height allows, and the office has the rest. */
main {
  display: grid;
  grid-template-columns: minmax(0, max(36rem, (100dvh - 14.5rem) * 1.6)) minmax(24rem, 1fr);
  gap: 1rem;
}

.outdoors { min-width: 0; }
.grounds { position: relative; display: grid; gap: 0.55rem; padding: 0; }

.place-tabs { gap: 0.25rem; margin-bottom: 0.5rem; padding: 2px; overflow-x: auto; border: 0; box-shadow: none; }
.place-tabs [role="tab"] {
  display: grid;
  flex: none;
  align-content: center;
  gap: 0.15rem;
  height: 2.3rem;
  margin: 0;
  padding: 0 0.38rem;
  border: 1px solid var(--rule);
  border-radius: 0.55rem;
  box-shadow: none;
  background: var(--sheet);
  color: var(--foreground);
  font-size: 0.8rem;
}
.place-tabs [aria-selected="true"] { border-color: var(--lawn); background: var(--lawn); color: white; }

.gauge { display: flex; height: 4px; overflow: hidden; border-radius: 2px; background: #00000024; }
.gauge b { background: #8cc94f; }

.office {
  display: flex;
  flex-direction: column;
  height: max(30rem, 100dvh - 5.2rem);
  overflow: hidden;
  border: 1px solid var(--rule);
  border-radius: 0.9rem;
  background: var(--sheet);
}

.desk-tabs { flex: none; gap: 0; margin: 0; }
.desk-tabs [role="tab"] { flex: 1; flex-direction: column; gap: 0.1rem; height: 3.4rem; padding: 0; font-size: 0.8rem; }
.desk-tabs [aria-selected="true"] { color: var(--lawn); }

.news { position: absolute; margin: -1.9rem 0 0 1.4rem; padding: 0.3rem; border-radius: 50%; background: var(--alarm); }

.desk { flex: 1; display: grid; grid-template-columns: minmax(0, 1fr); align-content: start; gap: 1rem; padding: 1rem; overflow-y: auto; }
main :is(p, h2, h3) { margin: 0; }
h2, h3 { font-family: var(--font-heading); }
.desk h2 { font-size: 1.35rem; }
.desk h3 { font-size: 1.05rem; }

.foreman {
  flex: none;
  display: flex;
  align-items: center;
  gap: 0.7rem;
  min-height: 4.6rem;
  padding: 0.5rem 1rem;
  border-top: 1px solid var(--rule);
  background: #f0f5db;
  line-height: 1.3;
}
.foreman .portrait { width: 3.2rem; }

.letter { font-family: var(--font-heading); font-style: italic; color: var(--muted-foreground); }
.letter cite { font-style: normal; white-space: nowrap; }
.letter cite::before { content: "— "; }

/* Toasts stay clear of the foreman. */
.toasts { --toasts-inset: auto 1.6rem 8rem auto; }

@media (max-width: 900px) {
  .toasts { --toasts-inset: auto 0.6rem 0.6rem auto; }
  .company { padding: 0 0.6rem 1rem; }
  main { grid-template-columns: minmax(0, 1fr); }
  .office { height: auto; min-height: 28rem; }
  .foreman { order: -1; border-top: 0; }
}
