/* rules/paper.stet has the page's measures, and shows how they add up with this margin. The others
   come from there, as --printable-width and --heading-height. */
@page { size: portrait; margin: 12mm }

.booklet { background: none }
.leaf { background: white; color: #222126; font-size: 10pt; line-height: 1.4; print-color-adjust: exact }
.leaf :global(:is(h2, h3)) { margin: 0 0 2mm; font: 700 17pt/1.15 var(--font-heading); break-after: avoid }
.leaf :global(h3) { margin-top: 6mm; padding-bottom: 1mm; border-bottom: 1.5px dashed #b99b88; font-size: 13pt }
.leaf :global(h2 + p) { margin-bottom: 3mm }

#too-wide, #left-out { padding: 3mm; border: 2px solid #b22f39; border-radius: 2mm; color: #8e1f28 }
#too-wide + #left-out { margin-top: 2mm }
#too-wide + :global(h2), #left-out + :global(h2) { margin-top: 4mm }

@media screen {
  .desk {
    --leaf-padding: 13mm;
    display: grid;
    grid-template-columns: minmax(0, calc(var(--printable-width) + 2 * var(--leaf-padding)));
    justify-content: center;
    gap: 1rem;
    padding: 4.2rem 0.75rem 2rem;
  }
  .booklet { display: grid; grid-template-columns: minmax(0, 1fr); gap: 1rem }
  .leaf { padding: min(var(--leaf-padding), 4vw); border-radius: 2px; box-shadow: 0 2px 14px rgb(0 0 0 / 0.4) }
}

@media print {
  /* If anything stuck out past the page's side, the browser would shrink every page to fit it. */
  .booklet { min-width: var(--printable-width); overflow-x: clip }
  .leaf { width: var(--printable-width); margin: 0 auto }
  .leaf + .leaf { break-before: page }
}
