path { fill: none; stroke: var(--graphite); stroke-width: 1.6 }
.blanket { fill: #dfe9df }
.fold { stroke-width: 1; opacity: 0.5 }
.skin { fill: #f3dcc8 }
.cheek { fill: var(--pink); opacity: 0.35 }
.mouth { fill: #8c2f3a }
.crying .skin { fill: #f8bdb4 }
.fist { transform-origin: 120px 60px; animation: shake-fist 260ms 16 alternate }

@keyframes shake-fist { to { rotate: 16deg } }
