.promise { display: grid; gap: 0.3rem; }
.promise .row { --gap: 0.35rem; }
.tally { font-variant-numeric: tabular-nums; }
progress { width: 100%; }

.outlook { color: var(--muted-foreground); }
.behind, .complaint { color: var(--alarm); }
