.rim { fill: none; stroke: var(--paper) }
.arc { fill: none; stroke: currentColor }
.head { fill: currentColor }
