.cut { stroke: var(--ink); stroke-dasharray: 7 3 1 3 }
.dot { fill: var(--ink) }

.free-body { pointer-events: none; font-weight: 700; font-style: italic }
.free-body rect { fill: var(--paper); opacity: 0.85 }
.free-body g { fill: currentColor }
.shear { color: var(--shear) }
.curl { fill: none; stroke: currentColor; stroke-width: 3 }
