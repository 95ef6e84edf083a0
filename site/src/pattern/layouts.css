figure { display: inline-block; max-width: 100%; margin: 5mm 5mm 0 0; vertical-align: top; break-inside: avoid }

/* The drawing sets the figure's width, unless it's very narrow. */
figcaption { width: 38mm; min-width: 100%; margin-bottom: 1mm; color: inherit; font-size: 8.5pt }
figcaption b { display: block }
svg { display: block; max-width: 100% }
rect { stroke: #222126 }
.tissue { fill: white }

/* The tint is pale, so that a name shows on any tissue. */
.boxes { fill-opacity: 0.22 }
text { font-family: monospace; font-weight: 700; text-anchor: middle; dominant-baseline: central }

/* A drawing can fill all but three lines of a page. So where the browser enlarges a caption's type,
   the caption widens, up to the whole page at 24 px. With the usual fonts it's still 38 mm. */
@media print {
  figcaption { width: clamp(38mm, 30lh - 90mm, 180mm) }
}
