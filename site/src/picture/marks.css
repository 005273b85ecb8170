.bend-label, .label-line, .ring, .sharp-sign { pointer-events: none; }
text { text-anchor: middle; }

.bend-label { --ink: light-dark(#27313a, #e8edf0); --paper: light-dark(#fff, #3a4854); }
.bend-label.rock { --ink: light-dark(#7a4300, #ffd591); --paper: light-dark(#ffedc7, #4a3210); }
.bend-label.sharp_rock { --ink: #fff; --paper: var(--sharp); }
.label-line { stroke: light-dark(#27313a, #e8edf0); opacity: 0.4; }
.bend-label rect { fill: var(--paper); stroke: #0002; }
.bend-label text { fill: var(--ink); font-size: 11px; }
.bend-label tspan { font-weight: 700; }

.ring { stroke-width: 2.5; }
.ring.rubbing { fill: #ffb02e44; stroke: var(--rubbing); }
.ring.sharp { fill: none; stroke: var(--sharp); stroke-dasharray: 4 3; }
.ring.sharp.touching { fill: #e0242444; stroke-dasharray: none; }

.sharp-sign polygon { fill: var(--sharp); stroke: var(--sharp); stroke-width: 3; stroke-linejoin: round; }
.sharp-sign text { fill: #fff; font-size: 11px; font-weight: 800; }
