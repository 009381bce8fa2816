/* The rim sets the arc off from the beam that it crosses. */
.rim { fill: none; stroke: var(--paper); stroke-width: 6 }
.arc { fill: none; stroke: currentColor; stroke-width: 3.2 }
.head { fill: currentColor }
