.handbook { width: min(40rem, 100vw - 1.5rem); max-width: none; background: var(--sheet); }
h2 { outline: 0; font-size: 1.5rem; }
h3 { margin: 0.6rem 0 0; }
p, ul { margin: 0; }

.tempers { padding: 0; list-style: none; }
.tempers li { display: flex; align-items: center; gap: 0.6rem; }
