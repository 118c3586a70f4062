.current { fill: none; stroke: var(--pink) }
.stolen { stroke: var(--red-pencil) }
.beads { stroke-width: 5; stroke-dasharray: 0.1 21 }
.stolen .beads { stroke-width: 7 }

/* No bead is an arrowhead's color, and its edge of paper rubs out those that pass under it. */
.arrow { fill: var(--blue-pencil); stroke: var(--paper); stroke-width: 5; paint-order: stroke }
