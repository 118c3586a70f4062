.chart { display: grid; gap: 0.45em; margin: 0 }
.strip { display: grid; grid-template-columns: 1.1em minmax(0, 1fr); align-items: center; --pencil-weight: 1.8 }
svg { width: 100%; height: 3.9em; overflow: visible }

path { fill: none; stroke: currentColor; vector-effect: non-scaling-stroke }
.wash { fill: var(--pink); stroke: none; opacity: 0.25 }
.air { stroke-width: 1.7 }
.full { color: var(--faint) }
path.full { stroke-dasharray: 1 4 }
.sixth { color: var(--red-pencil) }
.now { color: var(--blue-pencil); stroke-width: 2.5; opacity: 0.7 }

figcaption { display: flex; justify-content: space-evenly; margin: 0; font-size: 0.9em }
figcaption > span::before { content: ""; display: inline-block; width: 1.4em; margin: 0 0.3em 0.3em 0; border-top: 1px solid }
figcaption > .full::before { border-top-style: dotted }
