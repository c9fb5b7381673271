.toolbar { display: flex; flex-wrap: wrap; gap: 0.4rem; }

button { height: 2.8rem; padding: 0 0.7rem; border: 1px solid var(--rule); background: var(--sheet); }
button:hover:not([aria-disabled="true"]) { border-color: var(--lawn); }
button[aria-pressed="true"] { border-color: var(--lawn); background: #e2f1cc; }
button small { color: var(--muted-foreground); }
button :global(.shelter) { width: 2.1rem; height: 2rem; }

@media (max-width: 700px) {
  button { flex: 1 1 auto; margin: 0; padding: 0 0.4rem; }
}
