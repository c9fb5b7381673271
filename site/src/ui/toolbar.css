.toolbar { display: flex; flex-wrap: wrap; gap: 0.4rem; }

/* These rules reach a RefusableButton only because it's given a class here, which is `tool`. */
button { height: 2.8rem; padding: 0 0.7rem; border: 1px solid var(--rule); background: var(--sheet); }
button:hover:not([aria-disabled="true"]) { border-color: var(--lawn); }
button[aria-pressed="true"] { border-color: var(--lawn); background: #e2f1cc; }

/* Each price goes under its name, so that the toolbar is one row on a laptop. */
button span { line-height: 1.15; text-align: start; }
button small { display: block; color: var(--muted-foreground); }
button :global(.shelter) { width: 2.1rem; height: 2rem; }

/* The switch stays beside its button when the row wraps. */
.shearing { display: flex; gap: 0.4rem; }
.shearing label { display: flex; align-items: center; gap: 0.4rem; width: 7rem; font-size: 0.8rem; line-height: 1.2; }

@media (max-width: 700px) {
  .shearing { flex-basis: 100%; }
  .shearing label { width: auto; font-size: inherit; }
  button { flex: 1 1 auto; margin: 0; padding: 0 0.4rem; }
}
