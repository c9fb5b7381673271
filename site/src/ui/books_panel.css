figure { display: grid; gap: 0.3rem; margin: 0; }
svg { width: 100%; height: 6rem; border-bottom: 1px solid var(--rule); }
rect { fill: var(--season); }
.owing { fill: var(--alarm); }
figcaption { color: var(--muted-foreground); font-size: 0.85rem; }

.ledger { max-height: max(18rem, 100dvh - 27rem); margin-inline: -0.8rem; font-size: 0.75rem; }
.ledger :global(td), .ledger :global(th) { padding-inline: 0.2rem; white-space: nowrap; }

/* The columns' own widths fit a phone, and on anything wider they share out the room. */
.ledger :global(table) { min-width: 100%; }
.ledger :global(:is(col, th)) { width: 17% !important; }
.ledger :global(:is(col, th):first-child) { width: 27% !important; }
.ledger :global(:is(col, th):last-child) { width: 22% !important; }
