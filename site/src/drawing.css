.drawing { display: block; width: 100%; user-select: none; print-color-adjust: exact }
.thumbnail { height: 9rem }
text { fill: var(--muted-foreground); text-anchor: middle; dominant-baseline: central }
.row-labels text { text-anchor: end }
.dimensions text { fill: var(--foreground); font-weight: 600; font-size: 1.15em }
.dimensions path, .too-long, .thumbnail line { vector-effect: non-scaling-stroke }
.dimensions path { fill: none; stroke: var(--muted-foreground) }
.house { fill: var(--muted) }

.ground { fill: #33251a }
.piece { fill: var(--wood) }
.shade-1 { fill: color-mix(in oklab, var(--wood), white 7%) }
.shade-2 { fill: color-mix(in oklab, var(--wood), black 5%) }
.shade-3 { fill: color-mix(in oklab, var(--wood), white 13%) }
.shade-4 { fill: color-mix(in oklab, var(--wood), black 9%) }
.seams line { stroke: #20150c; stroke-width: 0.3em }
.show-boards .seams line { stroke-width: 0.14em }
.thumbnail .seams line { stroke-width: 1.5 }

.joists rect { fill: var(--joist) }
.joist-labels text { fill: var(--joist-text) }
.show-both .joists { opacity: 0.36 }
.show-boards :is(.joists, .joist-labels, .wide-span) { display: none }
.show-joists .boards { opacity: 0.22 }
.show-joists .ground { fill: none }
.show-joists .seams line { stroke: var(--primary-text); stroke-width: 0.55em }
.show-joists .too-long { display: none }

.wide-span { fill: var(--caution) }
.too-long { stroke: var(--problem); stroke-width: 2; stroke-dasharray: 7 6 }
.lined-up { fill: var(--caution); stroke: #4a3200; stroke-width: 0.15 }
.hanging { fill: var(--problem); stroke: white; stroke-width: 0.2 }
