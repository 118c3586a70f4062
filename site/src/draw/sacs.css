path { fill: none }
.fluid { fill: var(--fluid) }
.air { fill: #f7adb9 }
.closed .air { fill: #cdb9c4 }
.shading { stroke: var(--graphite); stroke-width: 0.02; opacity: 0.35 }
.lining { stroke: var(--soap); opacity: 0.85 }
.skin { stroke: var(--graphite); stroke-width: 1.9 }
.first-try { stroke: var(--graphite); stroke-width: 0.8; opacity: 0.4 }
.glint { stroke: white; stroke-width: 0.07; opacity: 0.75 }
.dotted { stroke: var(--faint); stroke-width: 1.3; stroke-dasharray: 4 6 }
.bare, .letter { color: var(--faint) }
.pressure { --pencil-weight: 1.6 }
.accusation { color: var(--red-pencil); --pencil-weight: 1.7 }
.shivering .body { animation: shiver 140ms linear infinite }
:is(.shivering, .closed) .skin { stroke: var(--red-pencil) }

@keyframes shiver {
  25% { transform: translate(1.5px, -1px) rotate(5deg) }
  75% { transform: translate(-1.5px, 1px) rotate(-5deg) }
}
