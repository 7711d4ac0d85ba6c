.curb, .road { stroke-linecap: round; }
.has-parcel { stroke: var(--gold); stroke-width: 39; }
.curb { stroke: light-dark(#c4b597, #0f1622); stroke-width: 28; }
.road { stroke: light-dark(#fffdf7, #566178); stroke-width: 24; transition: stroke 0.6s; }
.one-way { fill: light-dark(#7d7461, #d0d6e2); stroke: var(--paper); stroke-width: 3; paint-order: stroke; }

.name {
  fill: light-dark(#6b6049, #aab4c6);
  font: italic 15px var(--font-heading);
  text-anchor: middle;
  dominant-baseline: central;
}

.clear { stroke: light-dark(#c5e8cb, #33634f); }
.jam { stroke: light-dark(#f8b9a8, #85403c); }
.cars { stroke: var(--jam); stroke-width: 11; stroke-dasharray: 17 6; }
.windshields { stroke: var(--paper); stroke-width: 7; stroke-dasharray: 0 11 3 9; }

@media (prefers-reduced-motion: no-preference) {
  .cars, .windshields { animation: creep 3s ease-in-out infinite; }
}

@keyframes creep {
  40%, to { stroke-dashoffset: -23; }
}

@media (max-width: 600px) {
  .name { font-size: 19px; }
}
