.front { display: grid; grid-template-columns: repeat(auto-fit, minmax(65mm, 1fr)); align-items: center; gap: 6mm }

/* This leaves room on the page for the step about strips. */
.smaller { justify-self: center; width: min(100%, 64mm) }

.maker { margin-bottom: 2mm; color: #b22f39; font-size: 8.5pt; font-weight: 700; letter-spacing: 0.14em; text-transform: uppercase }

/* It has two columns, or one if the type is too large for that. */
#key { display: grid; grid-template-columns: repeat(auto-fill, minmax(max(40%, 16ch), 1fr)); gap: 1.5mm 8mm; margin: 0; padding: 0 }
#key li { display: flex; align-items: center; gap: 2mm; margin: 0 }
#key b { margin-inline-start: auto }

ol { display: grid; gap: 2mm; margin: 0; padding-inline-start: 6mm }
