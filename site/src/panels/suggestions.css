.suggestions { outline: none; transition: opacity 150ms; }
.suggestions[aria-busy="true"] { opacity: 0.35; }
header { display: flex; align-items: center; justify-content: space-between; gap: 0.5rem; }

ol { margin: 0 -0.5rem; padding: 0; list-style: none; }

li {
  display: grid;
  grid-template-columns: minmax(0, 1fr) auto 6.2rem;
  align-items: center;
  gap: 0.1rem 0.6rem;
  margin: 0;
  padding: 0.25rem 0.5rem;
  border-radius: var(--radius);
  font-size: 0.85rem;
}

li:hover { background: var(--muted); }
li p { margin: 0; }
b { font-weight: 600; }
.length { color: var(--sling); white-space: nowrap; }
.clears { color: light-dark(#17603a, #9be0b6); font-size: 0.78rem; }
.heavier { grid-column: 1 / -1; color: light-dark(#8a4b00, #ffc977); font-size: 0.78rem; font-weight: 600; }
.result { font-weight: 700; font-variant-numeric: tabular-nums; }
