.swatch {
  display: inline-block;
  flex: none;
  width: var(--swatch-size, 1em);
  height: var(--swatch-size, 1em);
  border-radius: 20%;
  box-shadow: inset 0 0 0 1px light-dark(rgb(0 0 0 / 0.2), rgb(255 255 255 / 0.25));
  vertical-align: -0.15em;
  forced-color-adjust: none;
}

/* A tissue can be as light or as dark as the theme's background. */
@media (forced-colors: active) {
  .swatch { box-shadow: inset 0 0 0 1px currentColor }
}

.tissue-button { --swatch-size: 1.9rem; display: inline-flex; width: auto }

.tissue-box { --swatch-size: 2rem; display: grid; grid-template-columns: repeat(4, 1fr); gap: 0.15rem }
.tissue-box:not(:last-child) { margin-bottom: 0.6rem }
.tissue-box button { display: grid; justify-items: center; justify-content: center; gap: 0.1rem; padding: 0.35rem 0; font-size: 0.78rem; border-radius: var(--radius) }
.tissue-box button:hover { background: var(--muted) }
.tissue-box button[aria-pressed=true] { box-shadow: inset 0 0 0 2px var(--primary) }
