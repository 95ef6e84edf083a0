svg { display: block; width: 100%; border-radius: var(--radius); background: var(--mat); touch-action: none; user-select: none }
text { fill: #cfe3da; font-size: 11px }
.skin { fill: rgb(255 255 255 / 0.13); stroke: #fff7e4; stroke-width: 1.5; stroke-linejoin: round }
.seam { fill: none; stroke: rgb(255 255 255 / 0.3); stroke-width: 0.5 }

/* The wide, faint stroke makes a pin easy to catch with a finger. */
.handle { fill: #ffd530; stroke: rgb(255 213 48 / 0.2); stroke-width: 14; cursor: grab }
.handle:hover { stroke: rgb(255 213 48 / 0.45) }

/* The drawing doesn't scroll under a finger, so a phone needs room beside it that does. */
@media (pointer: coarse) {
  svg { width: 75%; margin-inline: auto }
}
