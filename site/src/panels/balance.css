section :global(tbody tr:last-child td) { font-weight: 700; color: var(--reaction) }

@media (width < 44rem) {
  section :global(:is(th, th *, td)) { white-space: normal }
}
