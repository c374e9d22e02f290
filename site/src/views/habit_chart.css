figure { margin: 0 }
svg { display: block; overflow: visible; width: calc(100% - 40px); margin: 8px 6px 26px 34px }
text { fill: var(--muted-foreground); font-size: 11px; text-anchor: middle }
text.late { text-anchor: end }
line { stroke: var(--border) }
line.norm { stroke: var(--foreground); stroke-dasharray: 4 3 }

circle, .key { --dot: var(--primary-text) }
.open { --dot: var(--slip) }
.disputed { --dot: var(--disputed) }

circle { fill: var(--dot); fill-opacity: 0.7 }
circle.open { fill: var(--card); stroke: var(--dot); stroke-width: 1.6 }

.legend { column-gap: 14px }
.key { width: 9px; height: 9px; border: 2px solid var(--dot); border-radius: 50%; background: var(--dot) }
.key.open { background: none }
.key.norm { width: 16px; height: 0; border: 0; border-top: 1px dashed var(--foreground); border-radius: 0; background: none }
