@import "stet/look";

@palette { color: #c2353f; gray: warm }

:root {
  --font-heading: "Iowan Old Style", "Palatino Linotype", Palatino, Georgia, serif;
  --linen: light-dark(#fbf6ec, #201c1b);
  --thread: light-dark(#d9b9a3, #5c4a42);
  --mat: #24534b;
}

.room { display: grid; grid-template: auto minmax(0, 1fr) / minmax(0, 1fr); height: 100dvh; min-height: 34rem; background: var(--linen) }

.masthead {
  display: flex;
  flex-wrap: wrap;
  align-items: center;
  justify-content: space-between;
  gap: 0.5rem 1rem;
  padding: 0.6rem 1.25rem;
}
.masthead h1 { font-size: 1.55rem; line-height: 1.15 }
.masthead p { margin: 0 }

.workbench { display: grid; grid-template: minmax(0, 1fr) / minmax(0, 1fr) min(24.5rem, 50%) }

.drawer { display: flex; flex-direction: column; min-height: 0 }
.drawer [role=tablist] { flex: none; gap: 0.4rem; margin: 0 1.25rem }
.drawer [role=tab] { flex: auto; justify-content: center; gap: 0.2rem }
.drawer [role=tab] .badge { padding-inline: 0.2rem; font-size: 0.72rem }
.drawer-panel { display: grid; grid-auto-rows: max-content; gap: 0.7rem; padding: 1rem 1.25rem 1.5rem; overflow-y: auto; flex: 1 }

/* A line of running stitch follows each heading. */
.drawer h2 { display: flex; margin: 0; align-items: center; gap: 0.7rem; font: 700 1.2rem var(--font-heading) }
.drawer-panel > h2:not(:first-child) { margin-top: 0.5rem }
.drawer h2::after { content: ""; flex: 1; border-top: 2px dashed var(--thread) }

/* A name, a control and a reading, lined up with those above and below. */
.setting {
  display: grid;
  grid-template-columns: 5.6rem minmax(0, 1fr) 3.6rem;
  align-items: center;
  gap: 0.5rem;
  min-height: 1.9rem;
  font-weight: 400;
}
.setting > * { grid-column: auto }
.setting > .row { grid-column: 2 / -1; --gap: 0.3rem }
.reading { color: var(--muted-foreground); font-variant-numeric: tabular-nums; text-align: end; white-space: nowrap }

.hint { color: var(--muted-foreground); font-size: 0.82rem }

/* The look gives a chosen button's words the theme's color for a highlight. They can't be read on
   any other background, so none of ours may replace that one. */
@media (forced-colors: active) {
  button[aria-pressed=true] { background: Highlight !important; color: HighlightText !important }
  button[aria-pressed=true] .hint { color: inherit }
}

@media print {
  /* The pattern's type is in points, so the look's spacing mustn't grow with the browser's font. */
  :root { font-size: 16px }

  .room, .workbench { display: block; height: auto; background: none }
  .masthead, .drawer, .toasts, .floating-panel { display: none }

  /* Stet's look would print an open question in place of the pattern. */
  .room dialog[open] { display: none }
}

@media screen and (max-width: 52rem) and (orientation: portrait) {
  .room, .workbench { display: block; height: auto }
  .room { min-height: 100dvh }

  /* The picture stays at the top, so a control that gets the focus is scrolled clear of it. */
  :root { --picture-height: 48svh }
  :root:has(.drawer :focus) { scroll-padding-top: calc(var(--picture-height) + 2rem) }
}
