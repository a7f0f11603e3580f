.rail { stroke: #3c5963; stroke-dasharray: 2 5 }
text { fill: #8fa9b0; font-size: 14px; text-anchor: end }

polyline { fill: none; stroke: var(--voice-light); stroke-width: 2 }

/* The dots take turns, so that singers who share a pitch can all be seen. */
.dots { stroke-width: 8; stroke-linecap: round; stroke-dasharray: 0 40 }
.baritone { stroke-dashoffset: 10 }
.lead { stroke-dashoffset: 20 }
.tenor { stroke-dashoffset: 30 }

.locked { stroke: #ffe9a8; stroke-width: 8; stroke-linecap: round }
