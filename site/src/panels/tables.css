.figures { max-height: 44rem; font-size: 0.85rem; }
.figures :global(:is(td, th)) { height: auto; padding: 0.3rem 0.5rem; }
.figures :global(:is(td.words, th:first-child)) { text-align: start; }

.sharp { position: relative; z-index: 1; margin-inline-start: 0.35rem; }
.sharp, .sharp_rock { color: light-dark(var(--sharp), #ff9a9a); }
.sharp_rock { font-weight: 600; white-space: normal; }
.rock { color: light-dark(#8a5200, #ffd591); }

.drag { display: flex; align-items: center; justify-content: end; gap: 0.4rem; }
.drag b { min-width: 3.3rem; }
.track { flex: 1; }
.bar { display: block; height: 0.5rem; border-radius: 0.25rem; }
