svg[role="img"] { display: block; width: 100%; max-width: 44rem; margin-inline: auto; overflow: visible }

.paper { fill: light-dark(#f6fbf8, #19231f); stroke: light-dark(#9dc4b8, #3d5c53) }
.rule { stroke: light-dark(#d3e7e0, #283a34) }

text { fill: var(--muted-foreground); font-size: 12px; text-anchor: middle }
.y-tick { text-anchor: end }
.axis-title { fill: var(--foreground); font-size: 13px }

.fitted { stroke: var(--primary-text); stroke-width: 1.5 }
.band { fill: var(--primary-text); opacity: 0.14 }

.mark { color: var(--foreground) }
.bars { stroke: currentColor; stroke-width: 1.1 }
.dot { fill: currentColor; stroke: currentColor }
.halo { fill: transparent; cursor: pointer }
.chosen .halo, .mark:hover .halo { fill: var(--primary-text); fill-opacity: 0.18 }

.suspect { color: var(--suspect) }
.suspect .halo { stroke: currentColor; stroke-width: 1.5; stroke-dasharray: 3 2.2 }
.excluded { color: var(--muted-foreground); opacity: 0.75 }
.excluded .dot { fill: var(--sheet) }

@media (max-width: 30rem) { text, .axis-title { font-size: 15px } }
