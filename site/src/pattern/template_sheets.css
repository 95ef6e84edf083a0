header { display: flex; align-items: center; justify-content: space-between; gap: 4mm }
.ruler { flex: none; font-size: 8pt; text-align: center }
.ruler svg { overflow: visible }
.tiling { margin-bottom: 2mm; font-size: 9pt; font-weight: 700 }

svg { display: block; width: 100% }
text { text-anchor: middle }
.caption { font-size: 3px }
.letter { font-size: 4.2px; font-weight: 700 }
.cut { fill: #fdf6e8; stroke: black; stroke-width: 0.3 }
.seam-line { fill: none; stroke: #b22f39; stroke-width: 0.25; stroke-dasharray: 2 1.2 }
.arrow { fill: none; stroke: black; stroke-width: 0.3 }
.frame { fill: none; stroke: #8a8480; stroke-width: 0.4 }
.end-mark { fill: #1550b0; font-size: 2.5px }
.end-mark polyline { stroke: #1550b0; stroke-width: 0.35; stroke-dasharray: 0.35 0.55 }
