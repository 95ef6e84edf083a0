@media screen {
  .showroom { position: relative; overflow: hidden; border-start-end-radius: 0.9rem; background: var(--mat) }
  .sight { position: absolute; inset: 0; margin: 0; padding: 0; overflow-y: auto }
}

.sights {
  position: absolute;
  inset: 0.9rem auto auto 0.9rem;
  z-index: 3;
  gap: 0;
  padding: 0.2rem;
  border: 0;
  border-radius: 2rem;
  background: var(--linen);
  box-shadow: 0 1px 6px rgb(0 0 0 / 0.25);
}
.sights :global([role=tab]) { height: 2rem; min-height: 0; margin: 0; padding: 0 0.85rem; border: 0; border-radius: 2rem; box-shadow: none }
.sights :global([role=tab][aria-selected=true]) { background: var(--foreground); color: var(--linen) }

/* On a phone, the balloon stays in view while the controls scroll beneath it. */
@media screen and (max-width: 52rem) and (orientation: portrait) {
  .showroom { position: sticky; top: 0; z-index: 2; height: var(--picture-height); border-radius: 0 }
  .sights { inset: 0.4rem auto auto 50%; translate: -50%; width: max-content }
  .sights :global([role=tab]) { height: 1.75rem; padding: 0 0.65rem; font-size: 0.85rem }
}

@media print {
  .sights { display: none }
  .sight { margin: 0; padding: 0 }
}
