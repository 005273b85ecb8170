header {
  display: flex;
  flex-wrap: wrap;
  align-items: center;
  justify-content: space-between;
  gap: 0.25rem 1rem;
  padding: 0.5rem 1rem;
  border-bottom: 1px solid var(--border);
}

hgroup { display: flex; align-items: center; gap: 0.9rem; }
h1 { display: flex; align-items: center; gap: 0.5rem; margin: 0; font-size: 1.15rem; white-space: nowrap; }
h1 :global(svg) { color: var(--primary-text); }
hgroup p { margin: 0; color: var(--muted-foreground); font-size: 0.875rem; }
.row { --gap: 0.25rem; }
header > .alert { display: flex; flex: 1 0 100%; align-items: center; justify-content: space-between; gap: 0.75rem; order: 0; }
.alert p { margin: 0; }

@media (width < 72rem) {
  hgroup p { display: none; }
}

/* On a tablet, the bar has to stay on one line, since the picture fills the rest of the window. */
@media (width < 54rem) {
  .wide-only { display: none; }
}

/* A finger's buttons are larger, and only just fit across a phone. */
@media (width < 27rem) {
  .row { --gap: 0; margin-inline: -0.5rem; }
}
