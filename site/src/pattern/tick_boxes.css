fieldset { display: flex; flex-flow: row wrap; gap: 0 0.5rem; margin: 0; padding: 0.6rem 0.9rem; border: 0; border-radius: var(--radius); background: var(--linen) }

/* A legend that floats is laid out inside its fieldset, and not on the border. */
legend { float: left; width: 100%; margin: 0; padding: 0 }
label { min-width: 8rem; margin: 0; padding-block: 0.25rem }

/* A box that gets the focus is scrolled clear of the tabs that float over the pages. */
input { scroll-margin-top: 6rem }

@media print {
  fieldset { display: none }
}
