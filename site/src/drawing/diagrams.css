.guide { stroke: var(--rule) }
.axis { stroke: var(--steel); stroke-width: 1.25 }

.area { fill: currentColor; fill-opacity: 0.16; stroke: currentColor; stroke-width: 2.25; stroke-linejoin: round }
.shear { color: var(--shear) }
.zero { fill: currentColor }

/* This runs from where the shear is zero down to the top of the moment's curve. */
.tie { stroke: var(--shear); stroke-dasharray: 2 4; stroke-linecap: round; stroke-width: 1.25 }

.peak { fill: var(--ink); stroke: var(--paper); stroke-width: 2 }
