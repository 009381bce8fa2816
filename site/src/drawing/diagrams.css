.guide { stroke: var(--rule) }
.axis { stroke: var(--steel); stroke-width: 1.25 }

.earlier { fill: none; stroke: var(--steel); stroke-dasharray: 4 4; opacity: 0.7 }
.area { fill: currentColor; fill-opacity: 0.16; stroke: currentColor; stroke-width: 2.25; stroke-linejoin: round }
.shear { color: var(--shear) }
.zero { fill: currentColor }

/* This runs from where the shear is zero down to the top of the moment's curve. */
.tie { stroke: var(--shear); stroke-dasharray: 2 4; stroke-linecap: round; stroke-width: 1.25 }

.peak { fill: var(--ink); stroke: var(--paper); stroke-width: 2 }

figure { position: relative }
svg { cursor: crosshair; touch-action: pan-y pinch-zoom; outline-offset: -2px }

/* The reading lies over the caption, so that nothing moves when it appears. */
.readout { position: absolute; top: 0.3rem; left: 50%; translate: -50%; pointer-events: none }
.reading { padding: 0.1rem 0.75rem; border-radius: 1rem; background: var(--ink); color: var(--paper); font-size: 0.875rem; font-variant-numeric: tabular-nums; white-space: nowrap }

@media (width < 44rem) {
  .readout { inset-inline: 0.5rem; translate: none; text-align: center }
}
