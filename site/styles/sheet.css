/* The plan sheet. Lengths are in the map's feet. */
.sheet { display: block; width: 100%; background: var(--paper); user-select: none }
.sheet text { font: 18px var(--lettering); fill: var(--ink); text-anchor: middle; dominant-baseline: central }
.sheet .border { fill: none; stroke: var(--ink); stroke-width: 6 }

.sheet .contour { fill: none; stroke: #e9e0c9; stroke-width: 1.5; stroke-dasharray: 16 6 }
.sheet .water { fill: #e1edf1; stroke: #7aa3b5; stroke-width: 1.5 }
.sheet .ripple { fill: none; stroke: #a9c7d3; stroke-dasharray: 14 5 2 5 }
.sheet .water-name { font-style: italic; fill: #44738a }
.sheet .tree { fill: #eef1e0; stroke: #93a67f; stroke-width: 1.3 }
.sheet .tree circle { stroke-dasharray: 7 2.5 }
.sheet :is(.compass circle, .scale rect) { fill: none; stroke: var(--ink); stroke-width: 1.5 }
.sheet :is(.compass, .scale) path { fill: var(--ink) }

.sheet .curb { fill: none; stroke: var(--ink); stroke-width: 2; stroke-linecap: round }
.sheet .centerline { fill: none; stroke: #8b9097; stroke-width: 1.2; stroke-dasharray: 22 5 4 5 }
.sheet .street-name {
  font-weight: bold;
  letter-spacing: 1.5px;
  text-transform: uppercase;
  stroke: var(--paper);
  stroke-width: 5;
  stroke-linejoin: round;
  paint-order: stroke;
}

.sheet .driveway { fill: #ece8dc; stroke: var(--pencil) }
.sheet .walls { fill: white; stroke: var(--ink); stroke-width: 1.6 }
.sheet .address:not(.home) .walls { stroke-width: 3 }
.sheet .address:not(.home) text { font-weight: bold; text-transform: uppercase }
