.renewals { width: min(38rem, 100vw - 1.5rem); max-width: none; background: var(--sheet); }
h2 { outline: 0; font-size: 1.5rem; }
h3, p { margin: 0; }

section { display: grid; gap: 0.5rem; margin: 0.7rem 0 0; padding: 0.7rem; border-radius: 0.7rem; background: var(--paper); }
.row { --gap: 0.35rem; }

.counts span { padding: 0.1rem 0.45rem; border-radius: 0.4rem; background: color-mix(in srgb, var(--season) 22%, transparent); }

.choices { display: grid; grid-template-columns: repeat(3, minmax(0, 1fr)); gap: 0.4rem; }
.choice {
  display: grid;
  align-content: start;
  justify-items: center;
  gap: 0;
  height: auto;
  padding: 0.4rem 0.1rem;
  font-weight: 400;
  line-height: 1.3;
  white-space: normal;
}
.choice span { margin-top: 0.2rem; }
.choice small { color: inherit; font-size: 0.9em; opacity: 0.85; }
.choice[aria-pressed="true"] { border-color: var(--lawn); background: var(--lawn); color: white; }

/* With many clients the list scrolls, and the way out stays in view. */
.renewals footer { position: sticky; bottom: 0; pointer-events: none; }
.renewals footer button { pointer-events: auto; box-shadow: 0 0 0 3px var(--sheet); }

/* Out of season the figures still have to be read. */
.choice[aria-disabled="true"] { opacity: 0.75; }

@media (max-width: 500px) {
  .renewals { padding-inline: 0.6rem; }
  section { padding-inline: 0.4rem; }
  .choice, .counts { font-size: 0.78rem; }
}
