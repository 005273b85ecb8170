@import "stet/look";

@palette { color: #0f766e; gray: warm }

:root { --marker-scale: 1; }

/* Each length of sling has its own color, in the picture and in the panels. */
.cm18 { --sling: light-dark(#39434d, #c5ced6); }
.cm30 { --sling: light-dark(#0e8fb0, #4cc9e8); }
.cm60 { --sling: light-dark(#2456d6, #7ba2ff); }
.cm120 { --sling: light-dark(#8a35d1, #c08bff); }
.cm180 { --sling: light-dark(#d62b8f, #ff85c8); }

.sketch { display: block; width: 100%; height: 90vh; }
