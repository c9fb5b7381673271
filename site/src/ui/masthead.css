.masthead {
  display: flex;
  flex-wrap: wrap;
  align-items: center;
  gap: 0.6rem 1.75rem;
  padding: 0.6rem 0;
}

h1 {
  display: flex;
  align-items: center;
  gap: 0.6rem;
  margin-inline-end: auto;
  font-size: 1.5rem;
  line-height: 1;
  color: var(--lawn);
}
h1 small { display: block; font-size: 0.95rem; font-style: italic; font-weight: 400; color: inherit; }
h1 :global(.portrait) { width: 3.6rem; }

.almanac { display: grid; grid-template-columns: 1fr auto; gap: 0.25rem 1rem; width: 15.5rem; }
#weather { display: flex; align-items: center; gap: 0.3rem; color: var(--muted-foreground); }

.year { grid-column: 1 / -1; display: flex; gap: 2px; height: 0.8rem; }
.year i {
  flex: 1;
  display: flex;
  align-items: end;
  overflow: hidden;
  border-radius: 2px;
  background: color-mix(in srgb, var(--season) 28%, transparent);
}
.year b { flex: 1; background: var(--season); }
.year .today { outline: 1.5px solid var(--foreground); }

.accounts { display: flex; gap: 1rem; margin: 0; }
.accounts div { min-width: 5.6rem; }
dt { font-size: 0.75rem; color: var(--muted-foreground); }
dd { margin: 0; font-size: 1.3rem; font-weight: 700; line-height: 1.1; font-variant-numeric: tabular-nums; }
#winter-bill { color: var(--frost); }
#winter-bill.covered { color: var(--lawn); }
.owing { color: var(--alarm); }

.clock { display: flex; gap: 0.5rem; }
.play { width: 6rem; }

.extras { display: flex; margin-inline-start: -1rem; }

@media (max-width: 700px) {
  .masthead { gap: 0.6rem 0.25rem; }
  h1 { font-size: 1.25rem; }
  .almanac { order: 1; width: 100%; }
  .accounts, .clock { order: 2; }
  .accounts { gap: 0.5rem; margin-inline-end: auto; }
  .accounts div { min-width: 3.4rem; }
  dd { font-size: 1rem; }
  .clock { gap: 0.3rem; }
  .clock button { padding-inline: 0.5rem; }
  .play { width: 5rem; }
}
