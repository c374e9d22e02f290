svg { display: block; overflow: visible; width: 100% }
text { fill: var(--foreground); font-size: 12px; pointer-events: none; user-select: none }

.lane rect { fill: var(--band); fill-opacity: 0.06 }
.lane, .bar { cursor: pointer }
.lane:hover rect { fill-opacity: 0.12 }
.lane.chosen rect { fill-opacity: 0.12; stroke: var(--band) }
.lane text, .day { fill: var(--muted-foreground) }

.bar { fill: var(--band) }
.amount { font-weight: 600 }

.ribbon.rolled { fill: var(--band); fill-opacity: 0.6 }
.ribbon.stayed { fill: var(--band); fill-opacity: 0.25 }
.ribbon.cleared { fill: url(#fade-out) }
.ribbon.added { fill: url(#fade-in) }
.ribbon:hover { fill-opacity: 0.85 }
stop.cleared { stop-color: var(--cleared) }
stop.added { stop-color: var(--input) }

.rate { pointer-events: none }
.rate rect { fill: var(--card); stroke: var(--band) }
.rate text { font-size: 11px; text-anchor: middle }
