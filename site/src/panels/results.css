/* The least height fits most results, so that the fields below seldom move. */
.results { display: grid; gap: 0.75rem; min-height: 23rem; overflow-y: clip; font-variant-numeric: tabular-nums }
.results > div + div { padding-top: 0.75rem; border-top: 1px solid var(--rule) }
h2 { margin-bottom: 0.25rem }

.headline { font-size: 2.1rem; font-weight: 700; line-height: 1.15; letter-spacing: -0.02em }
.headline small, dd small { font-size: 0.875rem; font-weight: 400; letter-spacing: 0; color: var(--muted-foreground) }

dl { display: grid; grid-template-columns: 1fr 1fr; gap: 0.5rem }
dl div { display: flex; align-items: baseline; gap: 0.4rem; font-size: 1.15rem; font-weight: 700 }
dt { font: inherit; color: var(--reaction) }
.of-wall { grid-template-columns: 1fr; gap: 0.125rem }
.of-wall dt { flex: 0 0 3.75rem; font-size: 0.875rem }
.is-light dt { color: var(--light-support) }
.pulls dt, .pulls dd { color: var(--pull) }
.alert { margin-top: 0.5rem }
