.park { fill: light-dark(#d3e2b4, #1f3a33); filter: blur(16px); }
.bank, .river, .ripples { fill: none; stroke-linecap: round; }
.bank { stroke: light-dark(#dfe0bd, #1d3040); stroke-width: 84; }
.river { stroke: light-dark(#a8d0d8, #1c4560); stroke-width: 66; }
.ripples { stroke: light-dark(#d3eaee, #346583); stroke-width: 2.5; stroke-dasharray: 18 34 7 42; }
.shadow { fill: light-dark(#5b46201f, #0004); translate: 2px 3px; }
.roof-0 { fill: light-dark(#e8c4a6, #41404f); }
.roof-1 { fill: light-dark(#e3d5b8, #354054); }
.roof-2 { fill: light-dark(#cfd0c6, #2f3a4a); }
.shaded-slope { fill: light-dark(#6b3d1517, #0002); }
.trees { fill: light-dark(#b4cc97, #2a4c41); }
