@import "stet/look";

@palette { color: #0f766e; gray: warm }

:root {
  --sharp: #d32222;
  --rubbing: #e08a00;
}

/* Each length of sling has its own color, in the picture and in the panels. */
.cm18 { --sling: light-dark(#39434d, #c5ced6); }
.cm30 { --sling: light-dark(#0e8fb0, #4cc9e8); }
.cm60 { --sling: light-dark(#2456d6, #7ba2ff); }
.cm120 { --sling: light-dark(#8a35d1, #c08bff); }
.cm180 { --sling: light-dark(#d62b8f, #ff85c8); }

.app { display: grid; grid-template-rows: auto minmax(0, 1fr); height: 100dvh; }

main {
  display: grid;
  grid-template: "inputs picture results" minmax(0, 1fr) / 19rem minmax(0, 1fr) 26rem;
}

.picture { display: grid; grid-area: picture; grid-template: minmax(0, 1fr) auto / minmax(0, 1fr); }
.frame { position: relative; overflow: hidden; }
.sketch { display: block; width: 100%; height: 100%; overflow: visible; user-select: none; touch-action: none; }
.sketch.can-grab { cursor: grab; }
.sketch.can-add { cursor: copy; }
.sketch.dragging { cursor: grabbing; }

.panels { display: contents; }
.panel { position: relative; display: flex; flex-direction: column; gap: 1.4rem; padding: 1rem; overflow-y: auto; }
.inputs { grid-area: inputs; border-inline-end: 1px solid var(--border); }
.results { grid-area: results; border-inline-start: 1px solid var(--border); }
.panel section { display: grid; grid-template-columns: minmax(0, 1fr); gap: 0.6rem; }
.panel h2 { margin: 0; font-size: 0.95rem; }
.panel [role="tabpanel"] { --gap: 0.7rem; padding: 0; }
.hint { margin: 0; color: var(--muted-foreground); font-size: 0.82rem; }
.corner-card { --gap: 0.7rem; padding: 0.8rem; }

.small-print { margin-top: auto; }

/* On a tablet, both panels share one column, and the picture stays in view beside them. */
@media (width < 74rem) {
  .app { display: block; height: auto; }
  main { grid-template: "picture panels" / minmax(0, 1fr) 25rem; }
  .picture { position: sticky; top: 0; height: calc(100dvh - 3.1rem); }

  .panels { display: flex; flex-direction: column; gap: 1.4rem; grid-area: panels; padding: 1rem; }
  .panel { display: contents; }
  .summary, .alert { order: -2; }
  .tools { order: -1; }
  .kit-list, .legend, .small-print { order: 1; }
}

@media (width < 48rem) {
  main { grid-template: "picture" "panels" / minmax(0, 1fr); }
  .picture { position: static; height: min(127vw + 3.4rem, 80dvh); }
  .panels { border-top: 1px solid var(--border); }
}
