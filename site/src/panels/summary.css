p { margin: 0; }

.figure { display: flex; flex-wrap: wrap; align-items: center; gap: 0.3rem 0.9rem; }
.figure span { flex: 1 1 10rem; color: var(--muted-foreground); font-size: 0.85rem; }

.figure strong {
  border-bottom: 4px solid;
  font-size: 2.3rem;
  font-variant-numeric: tabular-nums;
  letter-spacing: -0.03em;
  line-height: 1.1;
}

.sharp-report, .all-clear { margin-top: 0.3rem; padding: 0.55rem 0.75rem; border-radius: var(--radius); font-size: 0.85rem; }
.sharp-report { background: light-dark(#fdeaea, #3d1a1a); }
.all-clear { background: light-dark(#e4f4ea, #16301f); color: light-dark(#17603a, #9be0b6); }
.sharp-report p { color: light-dark(#a81616, #ffb1b1); font-weight: 700; }
.sharp-report p, .all-clear { display: flex; align-items: center; gap: 0.45rem; }

ul { margin: 0.2rem 0 0; padding: 0; list-style: none; }
li { display: flex; justify-content: space-between; gap: 0.5rem; margin: 0; }
