.shopping { max-width: 120mm }
.shopping > :global(* + *) { margin-top: 0.7em }
.shopping :global(:is(td, th)) { height: auto; padding-block: 0.25em }
.misfits { display: block }
.misfits ul { margin: 0.4em 0 0; padding-inline-start: 1.2em }
