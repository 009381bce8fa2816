.wall, .wall-force, .wall-moment { color: var(--reaction); fill: currentColor }
.pulls { color: var(--pull) }

.wall rect { fill: color-mix(in srgb, currentColor 14%, var(--paper)) }
.wall path { stroke: currentColor; stroke-width: 1.1 }
.wall .face { stroke-width: 2.5 }

/* The loads that lie under them still show the hand. */
.wall-force, .wall-moment { pointer-events: none }
