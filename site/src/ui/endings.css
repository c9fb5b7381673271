.closure {
  position: absolute;
  inset: 0;
  display: grid;
  place-items: center;
  padding: 0.75rem;
  border-radius: 0.9rem;
  background: #2a231ba8;
}

.notice { display: grid; justify-items: center; gap: 0.9rem; padding: 1.4rem; text-align: center; }
.notice h2 { margin: 0; font-size: 1.6rem; }
.notice .row { justify-content: center; }
.closure .notice { max-width: 28rem; border-radius: 0.9rem; background: var(--sheet); }

.warrant { border: 5px double #b8902b; }
.warrant > :global(svg) { width: 3rem; height: 3rem; color: #b8902b; }

.staff-photo { display: flex; flex-wrap: wrap; justify-content: center; }
.staff-photo :global(.portrait) { width: 2.2rem; }
.staff-photo :global(.portrait:nth-child(even)) { transform: scaleX(-1); }
