.sums { display: grid; grid-template-columns: 1fr auto; gap: 0.25rem 0; margin: 0; }
.sums dd { margin: 0; text-align: end; font-variant-numeric: tabular-nums; }
.total { padding-top: 0.25rem; border-top: 1px solid var(--rule); color: inherit; font-weight: 700; }

#verdict { padding: 0.6rem 0.8rem; border-radius: 0.7rem; background: #e3eff9; color: var(--frost); }
#verdict.covered { background: #e6f3d4; color: var(--lawn); }

.loft { display: grid; gap: 0.6rem; }

.prices { display: flex; gap: 0.35rem; margin: 0; padding: 0; list-style: none; }
.prices li {
  flex: 1;
  display: grid;
  margin: 0;
  padding: 0.3rem;
  border-radius: 0.5rem;
  background: color-mix(in srgb, var(--season) 22%, transparent);
  font-size: 0.85rem;
  text-align: center;
}
.prices .now { outline: 2px solid var(--season); }
