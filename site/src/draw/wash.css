path { fill: var(--pink); fill-opacity: 0.055; stroke: var(--pink); stroke-opacity: 0.09 }
path:nth-child(even) { fill: #f58f7c }
