.reputation, .offer, .contracts, .contract { display: grid; gap: 0.5rem; }
progress { width: 100%; }

h4 { margin: 0; }

.offer, .contract { padding: 0.8rem; border-radius: 0.7rem; background: var(--paper); }
.offer dl { display: grid; grid-template-columns: auto 1fr; gap: 0.15rem 0.8rem; margin: 0; }
.offer dt { color: var(--muted-foreground); }
.offer dd { margin: 0; }

.standing-order { display: flex; align-items: center; gap: 0.3rem; color: var(--lawn); }

.warrant {
  padding: 0.8rem;
  border: 3px double #b8902b;
  color: #7d5f10;
  font-family: var(--font-heading);
  font-size: 1.1rem;
  text-align: center;
}
