.current { fill: none; stroke: var(--pink) }
.stolen { stroke: var(--red-pencil) }
.beads { stroke-width: 5; stroke-dasharray: 0.1 21 }
.stolen .beads { stroke-width: 7 }
.arrow { stroke-width: 3 }
