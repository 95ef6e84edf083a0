figure { --least-caption-width: 38mm; display: inline-block; max-width: 100%; margin: 5mm 5mm 0 0; vertical-align: top; break-inside: avoid }

/* The drawing sets the figure's width, unless it's very narrow. */
figcaption { width: var(--least-caption-width); min-width: 100%; margin-bottom: 1mm; color: inherit; font-size: 8.5pt }
figcaption b { display: block }
svg { display: block; max-width: 100% }
rect { stroke: #222126 }
.tissue { fill: white }

/* The tint is pale, so that a name shows on any tissue. */
.boxes { fill-opacity: 0.22 }
text { font-family: monospace; font-weight: 700; text-anchor: middle; dominant-baseline: central }

/* A drawing can fill all but three lines of a page, so a caption widens where the browser enlarges
   its type. A line is 4.2 mm tall with the usual fonts, and nearly 9 mm at a minimum size of 24 px.
   Between those, the width goes steadily from the least to the whole page. The rate is
   (180 - 38) / (9 - 4.2), rounded up so that the usual fonts get just the least. */
@media print {
  figcaption {
    --tallest-line: 9mm;
    --widening-rate: 30;
    --narrower-by: calc(var(--widening-rate) * (var(--tallest-line) - 1lh));
    width: clamp(var(--least-caption-width), var(--printable-width) - var(--narrower-by), var(--printable-width));
  }
}
