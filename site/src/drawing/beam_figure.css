/* The sizes that a press or a label depends on are in shapes.stet. */
.beam { fill: var(--steel) }

.ruler { color: var(--muted-foreground) }
.ruler path { stroke: currentColor; opacity: 0.5 }

.held-position { fill: var(--ink); color: var(--paper); font-weight: 700 }

.spread { fill: light-dark(#f7dd8b, #e3bb4f); fill-opacity: 0.3; stroke: var(--spread); stroke-width: 1.5; stroke-linejoin: round }
.rain { fill: var(--spread); opacity: 0.55 }

.load { fill: var(--ink) }
.load.idle { opacity: 0.2 }

.couple { color: var(--couple) }
.couple.idle { opacity: 0.45 }
.stalk { stroke: currentColor; stroke-width: 1.5; stroke-dasharray: 2 3 }

.trestle path, .trestle .body { fill: none; stroke: currentColor; stroke-width: 1.6; stroke-linejoin: round }
.trestle .body { fill: color-mix(in srgb, currentColor 14%, var(--paper)) }

.trestle, .reaction { color: var(--reaction); fill: currentColor; font-weight: 700 }

/* A light support that pulls down keeps the red of its flag. */
.is-light { color: var(--light-support) }
.pulls { color: var(--pull) }

.beam-figure { touch-action: none }
.beam-figure :global(.handle) { cursor: grab; outline: none }
.dragging, .dragging :global(.handle) { cursor: grabbing }

/* These are wider than what they stand for, and show the hand where targets.stet lets a part be taken. */
.shaft { stroke: transparent }
.ring { fill: none; stroke: transparent }
.reach { fill: currentColor; fill-opacity: 0; transition: fill-opacity 120ms }
:global(.hovered) .reach, :global(.held) .reach { fill-opacity: 0.14 }
:global(.hovered) .spread, :global(.held) .spread { fill-opacity: 0.45 }

:global(.handle:focus) .reach { fill-opacity: 0.14 }
:global(.handle:focus-visible) :is(.reach, .spread) { stroke: var(--ring); stroke-width: 2.5 }

.knob { fill: var(--paper); stroke: currentColor }
.corner, .plus { color: var(--spread) }

.plus { cursor: copy }
.plus :not(.reach) { fill: var(--paper); stroke: currentColor }
.dragging .plus { opacity: 0 }
