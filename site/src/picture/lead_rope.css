polyline { fill: none; stroke-linecap: round; stroke-linejoin: round; vector-effect: non-scaling-stroke; }
.rope { stroke: light-dark(#fffc, #0009); stroke-width: 6; }
.sling { stroke: var(--sling); stroke-width: 3.5; }
.sling.slack { stroke-dasharray: 0.5 5; }
.carabiner { fill: none; stroke: light-dark(#27313a, #e8edf0); stroke-width: 3.5; }
.proposed { stroke: light-dark(#0f4f4a, #99f6e4); stroke-width: 2.5; stroke-dasharray: 6 6; }
.new-sling { stroke: var(--sling); stroke-width: 4; }
