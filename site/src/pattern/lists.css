.cutting :global(:is(td, th)), .seams :global(:is(td, th)) { height: auto; padding-block: 0.6mm; font-size: 9pt }
.cutting :global(td:last-child) { width: 65%; white-space: normal }
.seams { max-width: 110mm }
.shortfall { margin-bottom: 3mm; font-weight: 700 }
