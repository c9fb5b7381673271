figure { display: grid; gap: 0.3rem; margin: 0; }
svg { width: 100%; height: 6rem; border-bottom: 1px solid var(--rule); }
rect { fill: var(--season); }
.owing { fill: var(--alarm); }
figcaption { color: var(--muted-foreground); font-size: 0.85rem; }

.ledger { max-height: 20rem; font-size: 0.8rem; }
.ledger :global(td), .ledger :global(th) { padding-inline: 0.3rem; white-space: nowrap; }
