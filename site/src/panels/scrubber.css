.scrubber { display: flex; align-items: center; gap: 0.9rem; padding: 0.6rem 1rem; border-top: 1px solid var(--border); }
button { flex: none; width: 6rem; }
input { flex: 1; min-width: 0; }
.now { display: grid; flex: none; width: 9rem; margin: 0; line-height: 1.25; text-align: end; }
.now span { color: var(--muted-foreground); font-size: 0.8rem; white-space: nowrap; }
.now strong { font-variant-numeric: tabular-nums; }
