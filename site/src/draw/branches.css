.wall { fill: none; stroke: var(--graphite); stroke-width: 3.6 }
.first-try { fill: none; stroke: var(--graphite); stroke-width: 0.9; opacity: 0.35 }
.inside { fill: var(--paper) }
.gristle { fill: none; stroke: var(--graphite); stroke-width: 1; opacity: 0.45 }
.mouth { fill: #d9d0bd; stroke: var(--graphite); stroke-width: 1.8 }
