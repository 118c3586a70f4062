path { fill: none }
.fluid { fill: var(--fluid); fill-opacity: 0.75 }
.lining { stroke: var(--soap); opacity: 0.85 }
.skin { stroke: var(--graphite); stroke-width: 1.9 }
.first-try { stroke: var(--graphite); stroke-width: 0.8; opacity: 0.4 }
.glint { stroke: white; stroke-width: 0.07; opacity: 0.75 }
.dotted { stroke: var(--faint); stroke-width: 1.3; stroke-dasharray: 4 6 }
.bare, .letter { color: var(--faint) }
.pressure { --pencil-weight: 1.6 }
