.curb, .road { stroke-linecap: round; }
.curb { stroke: light-dark(#c4b597, #0f1622); stroke-width: 28; }
.road { stroke: light-dark(#fffdf7, #566178); stroke-width: 24; transition: stroke 0.6s; }
.one-way { fill: light-dark(#7d7461, #d0d6e2); }

.name {
  fill: light-dark(#6b6049, #aab4c6);
  font: italic 15px var(--font-heading);
  text-anchor: middle;
  dominant-baseline: central;
}
