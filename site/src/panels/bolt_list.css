.caption { display: flex; margin: 0 0 -0.5rem; color: var(--muted-foreground); font-size: 0.75rem; }
.caption span { width: 2.3rem; }

.bolts { display: grid; gap: 0.1rem; margin: 0 -0.35rem; padding: 0; list-style: none; outline: none; }
li { display: flex; align-items: center; gap: 0.45rem; margin: 0; padding: 0.2rem 0.1rem 0.2rem 0.35rem; border-radius: var(--radius); }
li.selected { background: #14b8a62e; }

.number-disc {
  flex: none;
  width: 1.5rem;
  border-radius: 50%;
  background: var(--foreground);
  color: var(--background);
  font-size: 0.8rem;
  font-weight: 700;
  line-height: 1.5rem;
  text-align: center;
}

.slings { display: flex; flex: 1; padding: 2px; border-radius: var(--radius); background: var(--muted); }

.slings button {
  flex: 1;
  min-width: 0;
  padding: 0.25rem 0;
  border-radius: calc(var(--radius) - 2px);
  font-size: 0.82rem;
  text-align: center;
}

.slings .none-spare:not([aria-pressed="true"]) { color: var(--muted-foreground); text-decoration: line-through; }
.slings [aria-pressed="true"] { background: var(--sling); color: light-dark(#fff, #10151a); font-weight: 700; }
