small { color: var(--alarm); text-align: center; }
