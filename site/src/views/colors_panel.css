h2 { flex: 1 }

.layer { display: flex; flex: 1; align-items: center; align-self: stretch; gap: 0.15rem; background: none }
.layer > span { flex: 1 }
.layer[aria-pressed=true] { font-weight: 600 }

.layers { gap: 0.3rem }
.layers :global(li) { padding-block: 0.15rem }
.layers :global(li:has([aria-pressed=true])) { border-color: var(--primary) }

/* Here the button has a frame or a highlight, which its name would touch. */
@media (forced-colors: active) {
  .layer { padding-inline: 0.3rem }
}
