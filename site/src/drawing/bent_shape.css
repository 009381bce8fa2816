svg { overflow: visible }
polyline { fill: none; stroke: currentColor; stroke-width: 7; stroke-linejoin: round }
text { font-weight: 650 }
.level { stroke: var(--steel); stroke-dasharray: 3 5; opacity: 0.6 }
.prop { fill: var(--reaction) }
.is-light { fill: var(--light-support) }
.pulls { fill: var(--pull) }
