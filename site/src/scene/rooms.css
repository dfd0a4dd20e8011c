.star { fill: #dfe3ff; opacity: 0.7 }
.tiles { stroke: #5b3446; stroke-width: 3; stroke-dasharray: 34 8; stroke-linecap: round }
.bars { stroke: #a58f9e; stroke-opacity: 0.45; stroke-width: 76; stroke-dasharray: 2 18 }
.lamp { opacity: var(--lamps, 1); transition: opacity 0.8s }
