.sheet { width: 100%; min-width: min(100%, 12rem); margin-inline: auto }
.can-add :global(.drawing) { cursor: crosshair; touch-action: pan-y } /* Or the browser takes a drag. */
.can-drag :global(.drawing) { cursor: ew-resize }
.sheet :global(.drawing) { margin-bottom: 2.25rem } /* Room for the zoom buttons. */
rect, line, text { pointer-events: none }
rect, line { vector-effect: non-scaling-stroke }
.chosen-outline { fill: rgb(255 255 255 / 0.2); stroke: var(--foreground); stroke-width: 1.5 }
.pointer { stroke: #0a84ff; stroke-width: 4 }
.measure { fill: #20150c; stroke: #fff8ee; font-size: 1.15em; stroke-width: 0.35em; stroke-linejoin: round; paint-order: stroke; font-weight: 700; text-anchor: middle; dominant-baseline: central }
@media print { rect, line, text, .sheet :global(button) { display: none } }
