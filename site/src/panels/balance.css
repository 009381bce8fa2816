section :global(tbody tr:last-child td) { font-weight: 700; color: var(--reaction) }
