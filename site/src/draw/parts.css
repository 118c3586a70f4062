path, circle, rect { stroke: var(--graphite); stroke-width: 1.4 }
.soap { fill: var(--soap) }
.glint { fill: none; stroke: white }
.wood { fill: #d9ab78 }
.steel { fill: #c5c6c8 }
.reed { fill: #fffdf6 }
.stripes { stroke: #5ea38b; stroke-width: 4.5; stroke-linecap: butt }
