.handbook { width: min(40rem, 100vw - 1.5rem); max-width: none; background: var(--sheet); }
h2 { outline: 0; font-size: 1.5rem; }
h3 { margin: 0.6rem 0 0; }
p { margin: 0; }
ul { display: grid; gap: 0.3rem; margin: 0.4rem 0; line-height: 1.35; }

.keys { columns: 2 14rem; column-gap: 2rem; display: block; margin: 0; }
.keys :global(div) { break-inside: avoid; padding-block: 0.15rem; border: 0; }

.tempers { gap: 0; padding: 0; list-style: none; }
.tempers li { display: flex; align-items: center; gap: 0.6rem; }
