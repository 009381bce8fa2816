ul { margin: 0.4rem 0 1rem; padding-inline-start: 1.1rem }
li + li { margin-top: 0.4rem }
li::marker { color: var(--steel) }
.amber { color: var(--light-support) }
