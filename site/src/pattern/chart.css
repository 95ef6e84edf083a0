figure { margin: 0 0 6mm; break-inside: avoid }
figcaption { color: #5d5651; font-size: 9pt; text-align: center }
svg { display: block; width: 100% }
rect, circle { stroke: #4a4440; stroke-width: 0.5 }
circle, .gap, .piece { fill: none }
.framed .chart-row rect { stroke: #8a8480; stroke-opacity: 0.5 }
.gap { stroke: white; stroke-width: 2 }
.piece { stroke: #222126; stroke-width: 0.7 }
text { font-size: 12px; text-anchor: middle }
.edge { font-size: 9px; font-weight: 700 }

/* A minimum font size enlarges a line, but not an em. */
.symbol {
  display: inline-block;
  flex: none;
  width: 1lh;
  box-shadow: inset 0 0 0 0.5px #4a4440;
  line-height: 1.4;
  text-align: center;
  forced-color-adjust: none;
}
