.sky-high { stop-color: light-dark(#bfdfe4, #101c2e); }
.sky-low { stop-color: light-dark(#fbf1dc, #34424f); }
.sun { fill: light-dark(#fffaf0, #dfe6ea); opacity: 0.75; }
.far { fill: light-dark(#c3dad8, #25364a); }
.middle { fill: light-dark(#b5d0c3, #223a41); }
.near { fill: light-dark(#c6dab4, #243f38); }
.earth { fill: light-dark(#7c5a3f, #33271f); }
.grass { fill: light-dark(#6e9a48, #3c5d33); }
.level { stroke: light-dark(#17323a, #fff); stroke-width: 1.5; opacity: 0.08; }

.height {
  fill: light-dark(#3d5a5f, #a9bac2);
  text-anchor: end;
}
