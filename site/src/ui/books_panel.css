figure { display: grid; gap: 0.3rem; margin: 0; }
svg { width: 100%; height: 6rem; border-bottom: 1px solid var(--rule); }
rect { fill: var(--season); }
.owing { fill: var(--alarm); }
figcaption { color: var(--muted-foreground); font-size: 0.85rem; }

.ledger { max-height: max(18rem, 100dvh - 27rem); margin-inline: -0.8rem; font-size: 0.72rem; }
.ledger :global(td), .ledger :global(th) { padding-inline: 0.12rem; font-size: inherit; white-space: nowrap; }

/* A date or a sum that's too long for its column takes two lines, and isn't cut off. */
.ledger :global(td) { padding-block: 0; line-height: 1.2; white-space: normal; overflow-wrap: anywhere; }

/* The columns' own widths fit a phone, and on anything wider they share out the room. */
.ledger :global(table) { min-width: 100%; }
.ledger :global(:is(col, th)) { width: 15% !important; }
.ledger :global(:is(col, th):first-child) { width: 19% !important; }
.ledger :global(:is(col, th):last-child) { width: 21% !important; }
