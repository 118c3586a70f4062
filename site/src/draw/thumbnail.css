svg { flex: none; width: 4.2em; overflow: visible; fill: none; stroke: var(--faint); stroke-width: 12 }
.pinch { stroke: #a8713a; stroke-width: 26 }
.widening { stroke: #5ea38b; stroke-width: 48 }
.kept { fill: #f7c4cc }
.lost { fill: var(--red-pencil); stroke: var(--red-pencil) }
.dot { fill: var(--soap); stroke-width: 6 }
