/* The header's lengths are all in ems, so that they can be enlarged together. */
header { display: flex; flex-wrap: wrap; align-items: center; column-gap: 1.1em }
header > :first-child { flex: 1 }
.headroom header h2 { margin-bottom: 0.33em; font-size: 1.7em }
.headroom header h2 + p { margin-bottom: 0.85em }
.ruler { flex: none; font-size: 0.8em; text-align: center }
.ruler svg { overflow: visible }
.tiling { width: 100%; margin-bottom: 0.63em; font-size: 0.9em; font-weight: 700 }

/* The room above the templates is too little for enlarged type. So the header is set at four times
   its size, which is above any minimum that the browser has, and then scaled down. */
@media print {
  .headroom { height: var(--heading-height); contain: size layout; overflow-y: clip }
  header { width: 400%; font-size: 400%; scale: 0.25; transform-origin: 0 0 }
}

svg { display: block; width: 100% }
text { text-anchor: middle }
.caption { font-size: 3px }
.letter { font-size: 4.2px; font-weight: 700 }
.cut { fill: #fdf6e8; stroke: black; stroke-width: 0.3 }
.seam-line { fill: none; stroke: #b22f39; stroke-width: 0.25; stroke-dasharray: 2 1.2 }
.arrow { fill: none; stroke: black; stroke-width: 0.3 }
.frame { fill: none; stroke: #8a8480; stroke-width: 0.4 }
.end-mark { fill: #1550b0; font-size: 2.5px }
.end-mark polyline { stroke: #1550b0; stroke-width: 0.35; stroke-dasharray: 0.35 0.55 }
