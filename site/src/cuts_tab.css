h2 { font-size: 1.1rem }
section { align-content: start }
.cut-list { container-type: inline-size }
.sections { display: grid; grid-template-columns: minmax(0, 1fr); gap: 2rem; align-items: start }

/* What to buy is first on a phone. The rows are first on paper, and wherever two columns fit. */
@media print { .rows { order: -1 } }
@container (min-width: 46rem) {
  .sections { grid-template: auto 1fr / repeat(2, minmax(0, 1fr)); row-gap: 1rem }
  .rows { grid-area: 1 / 1 / span 2 }
}

.row-pieces { display: flex; flex-wrap: wrap; gap: 0.1rem 1rem; white-space: nowrap }
.row-pieces > :not(.badge) { min-width: 4.5rem }
.row-pieces small { display: inline; color: var(--muted-foreground) }
.detail { display: block }
.bottom-line { --gap: 0.25rem; break-inside: avoid }
.approved-amount { max-width: none; text-align: end; overflow-wrap: anywhere }
.bill { display: grid; gap: 0.25rem; margin: 0; font-variant-numeric: tabular-nums }
.bill div { display: flex; justify-content: space-between; grid-column: 1 / -1 }
.bill dd { margin: 0 }
.bill div:last-child * { font-size: 1.1rem; font-weight: 650; color: var(--foreground) }
.batches { display: grid; gap: 1rem; margin: 0; padding: 0; list-style: none }
.batches li { display: grid; gap: 0.2rem; margin: 0; break-inside: avoid }

/* What shows past the pieces is the offcut. */
.board { display: flex; border-radius: 3px; overflow: hidden; background: repeating-linear-gradient(135deg, var(--border) 0 3px, var(--muted) 3px 7px); print-color-adjust: exact }
.board span { flex: none; display: grid; place-items: center; height: 1.65rem; container-type: inline-size; color: #20150c; background: color-mix(in oklab, var(--wood), white 30%); box-shadow: inset -2px 0 var(--background) }
.batches b { font-weight: 600; white-space: nowrap }
.cut-lengths { max-width: none; margin: 0 }

/* A piece's font size is the room that its label needs, so a label is shown whole or not at all. */
.board b { font-size: 0.875rem }
@container (width < 1em) { .board b { display: none } }
