h2 { font-size: 1.1rem }
.price-list { max-width: 56rem }
.columns { --column-width: 18rem; --gap: 2rem; align-items: start }
section { --gap: 0.75rem }
input { width: 100%; min-width: 0 }
.badge { margin-inline: 0 0.2rem }

/* It always has its room, so that the fields don't move under a finger when it appears. */
.plan-boards { min-height: 1lh; margin-block: -0.25rem }
