.progress { display: grid; gap: 0.5rem; }

#fee { font-size: 1.25rem; font-variant-numeric: tabular-nums; }
#fee strong { color: var(--lawn); }

.survey { display: flex; height: 0.9rem; overflow: hidden; border-radius: 0.45rem; }
.survey b { transition: flex-grow 0.2s; }

.legend, .crew { display: grid; grid-template-columns: 1fr 1fr; margin: 0; padding: 0; list-style: none; }
.legend li, .crew li { display: flex; align-items: center; gap: 0.45rem; margin: 0; }
.legend b { width: 0.8rem; height: 0.8rem; border-radius: 0.2rem; }

/* These match the squares on the canvas. */
.is-right { background: hsl(94 56% 60%); }
.is-short { background: hsl(58 55% 66%); }
.is-long { background: hsl(108 42% 39%); }
.is-tall { background: hsl(72 42% 27%); }

.crew { gap: 0.5rem; margin-top: 0.4rem; }
.crew div { display: grid; line-height: 1.25; }
.upset { color: var(--alarm); }
