polyline { fill: none; stroke-linecap: round; stroke-linejoin: round; }
.rope { stroke: light-dark(#fffc, #0009); stroke-width: 13; }
.sling { stroke: var(--sling); stroke-width: 7; }
.sling.slack { stroke-dasharray: 1 10; }
.carabiner { fill: none; stroke: light-dark(#27313a, #e8edf0); stroke-width: 3.5; }
.proposed { stroke: light-dark(#0f4f4a, #99f6e4); stroke-width: 6; stroke-dasharray: 14 14; }
.new-sling { stroke: var(--sling); stroke-width: 8; }
