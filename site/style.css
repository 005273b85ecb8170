@import "stet/look";

@palette { color: #0f766e; gray: warm }

:root {
  --sharp: #d32222;
  --rubbing: #e08a00;
}

/* Each length of sling has its own color, in the picture and in the panels. */
.cm18 { --sling: light-dark(#39434d, #c5ced6); }
.cm30 { --sling: light-dark(#0e8fb0, #4cc9e8); }
.cm60 { --sling: light-dark(#2456d6, #7ba2ff); }
.cm120 { --sling: light-dark(#8a35d1, #c08bff); }
.cm180 { --sling: light-dark(#d62b8f, #ff85c8); }

.app { display: grid; grid-template-rows: auto minmax(0, 1fr); height: 100dvh; }
.app > main { display: grid; grid-template-rows: minmax(0, 1fr) auto; }
.frame { position: relative; overflow: hidden; }
.sketch { display: block; width: 100%; height: 100%; overflow: visible; user-select: none; }
