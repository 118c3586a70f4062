path { fill: none; stroke: var(--graphite) }
.lobe { stroke-width: 1.2; stroke-dasharray: 70 5 24 4 110 7; opacity: 0.4 }
.ribs { stroke-width: 0.9; opacity: 0.14 }
