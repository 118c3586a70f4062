.trace { grid-area: trace; align-self: center; color: var(--faint) }
svg { display: block; width: 100%; overflow: visible }
path { fill: none; stroke: var(--graphite) }
.flat { stroke-width: 1.2; opacity: 0.55 }
.line { stroke-width: 2.2 }
.held { stroke: var(--blue-pencil); stroke-width: 2.4 }
.ledger { text-align: center }

/* Its figures change too fast to be written out stroke by stroke. */
.ledger :global(.hand svg) { animation: none !important }
