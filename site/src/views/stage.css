canvas { position: absolute; inset: 0; width: 100%; height: 100%; outline-offset: -3px; touch-action: pan-y pinch-zoom }
.paintable { cursor: crosshair; touch-action: none }
.turnable { cursor: grab }
.turnable:active { cursor: grabbing }

#tag {
  position: absolute;
  inset: auto auto 0.9rem 0.9rem;
  max-width: calc(100% - 13rem);
  padding: 0.35rem 0.7rem;
  border-radius: var(--radius);
  background: rgb(20 22 40 / 0.6);
  color: white;
  font-size: 0.85rem;
  pointer-events: none;
}
#tag strong, .strip { display: block }

@media (pointer: coarse) {
  .keys { display: none }
}

.tools { position: absolute; inset: auto 0.9rem 0.9rem auto; display: flex; align-items: center; gap: 0.4rem }
.tools :global(> button:not(.plain)) { background: var(--linen) }
.tools :global(> button.icon[aria-pressed=true]) { background: var(--primary); color: var(--primary-foreground) }
