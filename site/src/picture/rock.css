.limestone { fill: light-dark(#b9b2a4, #5b5a5c); }
.streak { opacity: 0.17; }
.streak.shade-0 { fill: light-dark(#55565a, #202126); }
.streak.shade-1 { fill: light-dark(#d98f4a, #a8703f); }
.streak.shade-2 { fill: light-dark(#f4ecdb, #8f8c86); }
.pocket { fill: #2f2c29; opacity: 0.14; }
.weathering { fill: none; stroke: light-dark(#efc995, #b08d62); stroke-linejoin: round; opacity: 0.2; }
.face { fill: none; stroke: light-dark(#5b5044, #c3b49c); stroke-width: 4; stroke-linejoin: round; }
.vine { fill: none; stroke: light-dark(#4d7a41, #2c4d31); stroke-width: 5; stroke-linecap: round; }
.bush.shade-0 { fill: light-dark(#4c7d45, #28492f); }
.bush.shade-1 { fill: light-dark(#639650, #33583a); }
.bush.shade-2 { fill: light-dark(#3c6b40, #213d2a); }
