.sources { max-height: 50dvh; overflow-y: auto; margin: 0; padding: 0; list-style: none }
.sources li { margin: 0; border-top: 1px solid var(--border) }
.sources button { display: flex; justify-content: space-between; gap: 1rem; width: 100%; padding: 0.6rem 0.5rem; outline-offset: -2px }
.sources button:hover { background: var(--muted) }
.sources span { overflow-wrap: anywhere }
.sources .muted { flex: none }
