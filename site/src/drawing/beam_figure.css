.beam { fill: var(--steel) }

.ruler { color: var(--muted-foreground) }
.ruler path { stroke: currentColor; opacity: 0.5 }

.spread { fill: light-dark(#f7dd8b, #e3bb4f); fill-opacity: 0.3; stroke: var(--spread); stroke-width: 1.5; stroke-linejoin: round }
.rain { fill: var(--spread); opacity: 0.55 }

.load { fill: var(--ink) }
.load.idle { opacity: 0.2 }

.trestle path, .trestle circle { fill: none; stroke: currentColor; stroke-width: 1.6; stroke-linejoin: round }
.trestle .body { fill: color-mix(in srgb, currentColor 14%, var(--paper)) }

.trestle, .reaction { color: var(--reaction); fill: currentColor; font-weight: 700 }
.pulls { color: var(--pull) }
