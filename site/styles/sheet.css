/* The plan sheet. Lengths are in the map's feet. */
.sheet { display: block; width: 100%; background: var(--paper); user-select: none; touch-action: none }
.sheet text { font: 18px var(--lettering); fill: var(--ink); text-anchor: middle; dominant-baseline: central }
.sheet .border { fill: none; stroke: var(--ink); stroke-width: 6 }

.sheet .contour { fill: none; stroke: #e9e0c9; stroke-width: 1.5; stroke-dasharray: 16 6 }
.sheet .water { fill: #e1edf1; stroke: #7aa3b5; stroke-width: 1.5 }
.sheet .ripple { fill: none; stroke: #a9c7d3; stroke-dasharray: 14 5 2 5 }
.sheet .water-name { font-style: italic; fill: #44738a }
.sheet .tree { fill: #eef1e0; stroke: #93a67f; stroke-width: 1.3 }
.sheet .tree circle { stroke-dasharray: 7 2.5 }
.sheet :is(.compass circle, .scale rect) { fill: none; stroke: var(--ink); stroke-width: 1.5 }
.sheet :is(.compass, .scale) path { fill: var(--ink) }

.sheet .curb { fill: none; stroke: var(--ink); stroke-width: 2; stroke-linecap: round }
.sheet .centerline { fill: none; stroke: #8b9097; stroke-width: 1.2; stroke-dasharray: 22 5 4 5 }
.sheet .street-name {
  font-weight: bold;
  letter-spacing: 0.5px;
  text-transform: uppercase;
  stroke: var(--paper);
  stroke-width: 5;
  stroke-linejoin: round;
  paint-order: stroke;
}

.sheet .driveway { fill: #ece8dc; stroke: var(--pencil) }
.sheet .walls { fill: white; stroke: var(--ink); stroke-width: 1.6 }
.sheet .address:not(.home) .walls { stroke-width: 3 }
.sheet .address:not(.home) text { font-weight: bold; text-transform: uppercase }
.sheet .cut-off .walls { fill: var(--alarm); stroke: #6d0823 }
.sheet .cut-off text { fill: white; font-weight: bold }
.sheet .address { cursor: pointer }
.sheet .address:is(:hover, .selected) .walls { stroke: var(--blue); stroke-width: 6 }
.sheet :is(.flag, .stranded) { fill: var(--alarm); stroke: white; stroke-width: 2 }
.sheet .flag path { stroke-width: 4 }

#milling rect { fill: #e6e1d3 }
#milling path { stroke: #a59f8e; stroke-width: 1.6 }
.surface-untouched { --surface: #f3f0e6 }
.surface-milled { fill: url(#milling) }
.surface-hot { --surface: color-mix(in oklab, var(--hot) calc(var(--heat, 0.7) * 100%), var(--warm)) }
.surface-open { --surface: var(--asphalt) }

/* The stroke hides the hairline between one panel and the next. */
.surface-untouched, .surface-hot, .surface-open { fill: var(--surface); stroke: var(--surface) }

.sheet .arrow polyline { fill: none; stroke: var(--ink); stroke-width: 1.6 }
.sheet .arrow .halo { stroke: #ffffffb0; stroke-width: 4 }
.sheet .arrow path { fill: var(--ink); stroke: white; stroke-width: 1.5 }
.sheet .order circle { fill: white; stroke: var(--ink); stroke-width: 2 }
.sheet .order text { font-size: 20px; font-weight: bold }
.sheet .arrow.selected polyline { stroke: var(--blue); stroke-width: 6 }
.sheet .arrow.selected .halo { stroke: white; stroke-width: 11 }
.sheet .arrow.selected :is(path, circle) { fill: var(--blue); stroke: white }
.sheet .arrow.selected text { fill: white }
.sheet .draft:not(.stroking) { opacity: 0.4 }
.sheet .cut { fill: var(--blue); stroke: white; stroke-width: 2 }
.sheet.over-street { cursor: crosshair }
.sheet .way-out { fill: none; stroke-linejoin: round }
.sheet .way-out .halo { stroke: white; stroke-width: 14 }
.sheet .way-out .route { stroke: #0c9a4b; stroke-width: 8; stroke-dasharray: 18 7 }
.sheet .paver-route { fill: none; stroke-linecap: round; stroke-linejoin: round }
.sheet .paver-route .halo { stroke: var(--ink); stroke-width: 11 }
.sheet .paver-route .dots { stroke: #ffd400; stroke-width: 7; stroke-dasharray: 0 12 }
.sheet .paver { fill: #ffd400; stroke: var(--ink); stroke-width: 2 }
.sheet .paver .screed { fill: var(--ink) }
.sheet .paver circle { fill: none; stroke: var(--held); stroke-width: 6 }
.sheet g.held-tag rect { fill: var(--held); stroke: white; stroke-width: 2 }
.sheet g.held-tag text { font-size: 20px; font-weight: bold; fill: white; text-anchor: middle; text-transform: uppercase }

.sheet :is(.legend, .title-block) text { text-anchor: start }
.sheet .legend text { font-size: 20px }
.sheet .legend rect { stroke: var(--ink) }
.sheet .title-block :is(rect, path) { fill: var(--paper); stroke: var(--ink); stroke-width: 1.5 }
.sheet .title-block rect { stroke-width: 3 }
.sheet .title-block .caption { fill: var(--pencil); text-transform: uppercase }
.sheet .title-block .title { font-size: 30px; font-weight: bold; letter-spacing: 2px; text-transform: uppercase }
.sheet .title-block .figure { font-size: 22px; font-weight: bold; text-anchor: end }
