.team { display: grid; gap: 0.35rem; }

header { display: flex; align-items: center; gap: 0.5rem; }
header small { margin-inline-end: auto; color: var(--muted-foreground); }

.team :global(.cards) {
  display: grid;
  grid-template-columns: repeat(auto-fill, minmax(10rem, 1fr));
  gap: 0.35rem;
  min-height: 3.2rem;
  margin: 0;
  padding: 0.35rem;
  border-radius: 0.7rem;
  background: var(--paper);
}

.face { display: grid; min-width: 0; line-height: 1.25; font-size: 0.85rem; }
.face small { color: var(--muted-foreground); }

.trouble { color: var(--alarm); font-size: 0.85rem; }
