.person { pointer-events: none; }
.leader { --shirt: #f2762e; }
.belayer { --shirt: #2f7fb5; }
polyline { fill: none; stroke-linecap: round; stroke-linejoin: round; }

/* rules/belayer.stet leaves room for these widths, and for a helmet of radius 14. */
.leg { stroke: light-dark(#2c3a47, #93a6b8); stroke-width: 13; }
.torso { stroke: var(--shirt); stroke-width: 23; }
.arm { stroke: #b97b52; stroke-width: 9; }
.far { opacity: 0.7; }
.helmet { fill: #fff; stroke: #2c3a47; stroke-width: 3; }
