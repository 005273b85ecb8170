.kit { display: grid; gap: 0.1rem; margin: 0; padding: 0; list-style: none; }
li { display: grid; grid-template-columns: 1.6rem 4rem 1fr auto 1.6rem auto; align-items: center; margin: 0; }
.swatch { width: 1.05rem; height: 0.4rem; border-radius: 1rem; background: var(--sling); }
.count { font-weight: 600; font-variant-numeric: tabular-nums; text-align: center; }
