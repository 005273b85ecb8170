.bolt-marks.idle, .stems.idle { opacity: 0.45; }
.stem { stroke: light-dark(#27313a, #e8edf0); }
.eye { fill: #fff; stroke: #27313a; stroke-width: 1.5; }
.disc { fill: light-dark(#27313a, #e8edf0); stroke: light-dark(#fff, #27313a); stroke-width: 1.5; }
text { fill: light-dark(#fff, #10151a); font-size: 12px; font-weight: 700; text-anchor: middle; }

.corner { fill: #fff; stroke: #27313a; stroke-width: 2; }
.corner.sharp { fill: var(--sharp); stroke: #fff; }
.midpoint circle { fill: #fffd; stroke: #27313a66; }
.midpoint path { stroke: #27313a; stroke-width: 1.2; }

.handle { outline: none; }
.halo { fill: none; }
.selected .halo { fill: #14b8a655; stroke: light-dark(#0f766e, #5eead4); stroke-width: 2; }

.ghost-handle circle { fill: #0f766e; stroke: #fff; stroke-width: 1.5; }
.ghost-handle path { stroke: #fff; stroke-width: 2; }

.anchor { fill: none; stroke: light-dark(#27313a, #e8edf0); stroke-width: 4; stroke-linejoin: round; }
