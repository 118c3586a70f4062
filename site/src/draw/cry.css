.cry, svg { position: absolute; inset: 0; width: 100%; height: 100%; pointer-events: none }

/* After a while it fades enough for the page beneath to be read. */
.scribbles { opacity: 0.4; animation: settle 1.5s 3.5s backwards }

path { fill: none; stroke-dasharray: 1 2; animation: draw-line 2.2s ease-in-out backwards }
.crayon { stroke: var(--pink); stroke-width: 6; opacity: 0.35; animation-delay: 400ms }
.sunshine { stroke: var(--soap); stroke-width: 3.5; animation-delay: 200ms }
.lead { stroke: var(--graphite); stroke-width: 1.2 }

.letter { color: var(--blue-pencil); --pencil-weight: 0.22; stroke-opacity: 0.85; animation: burst 300ms backwards }

@keyframes settle { from { opacity: 1 } }

@keyframes burst {
  from { scale: 0 }
  70% { scale: 1.25 }
}

@media (width < 880px) {
  .cry { grid-row: header / trace }
}
