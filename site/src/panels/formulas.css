.formula { font-family: var(--font-math); font-size: 1.1rem }
section :global(tr:has(.at-cut)) { --row-background: color-mix(in srgb, var(--sagging) 12%, var(--paper)) }

/* On a phone each row is a card, and a formula needs the card's whole width. */
section :global(td) { flex-basis: 100% }
