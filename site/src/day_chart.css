h2 { margin: 0 0 .5rem }
svg { display: block; width: 100%; height: auto; max-width: 34rem }
text { fill: var(--foreground); font-size: 12px }

.rule { stroke: #8b9192 }
.dusk { fill: var(--pale-dusk) }
.cutoff { stroke: var(--dusk); stroke-width: 1.5 }
.dusk-label { fill: var(--dusk); font-weight: 700 }

polyline, .ahead, circle { fill: none; stroke: var(--sea); stroke-width: 2.5; stroke-linejoin: round; stroke-linecap: round }
.ahead { stroke-dasharray: 0 5.5 }
circle { fill: #fff; stroke-width: 2 }
.now { fill: var(--sea) }
